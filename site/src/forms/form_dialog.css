form { overflow-wrap: anywhere; }
.delete { margin-inline-end: auto; }
