.map { overflow: hidden; border: 1px solid var(--border); border-radius: var(--radius-card); background: var(--card) }
#plan { display: block; width: 100%; user-select: none }
