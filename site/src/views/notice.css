p { padding: 0.2rem 0.3rem; border-radius: 10px; background: var(--tone); color: var(--background); font-size: 0.78rem; font-weight: 600; text-align: center }
.quiet { background: var(--card); color: var(--muted-foreground); font-weight: 400 }
