form { overflow-wrap: anywhere; }
footer { justify-content: end; }
.delete { margin-inline-end: auto; }
