form { overflow-wrap: anywhere; }
.alert { margin: 0; }
footer { justify-content: end; }
.delete { margin-inline-end: auto; }
