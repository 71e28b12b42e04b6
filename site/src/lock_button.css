.lock { padding-inline: 0.4rem; color: var(--muted-foreground); }
.lock.locked { background: var(--secondary); color: var(--foreground); }
.code { font-family: var(--font-code); }
