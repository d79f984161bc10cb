aside h2 { outline: none }
form { display: grid; gap: 0.75rem }
form button { justify-self: stretch }
.revisions { margin: 0; padding: 0.75rem 0 0; border-top: 1px solid var(--border); font-size: 0.85rem; list-style: none; overflow-wrap: anywhere }
