.name { font-weight: 700; }
.backed::after { content: " ★" / " (your lily)"; }
