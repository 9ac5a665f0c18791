p { flex: 1 1 16rem; margin: 0; line-height: 1.4; }
.wrong { color: var(--red); }
.right { color: #2f6b3e; }
