/* They have a strip of their own above the page, which stays in view as that scrolls. */
.save-warnings { position: sticky; top: 0; z-index: 10; outline: none }
.save-warnings > * { display: flex; gap: .8rem; align-items: center; justify-content: center; padding: .4rem .6rem; border-bottom: 1px solid var(--lamp); background: var(--card); color: var(--lamp); font-size: .85rem }
button { flex: none }
