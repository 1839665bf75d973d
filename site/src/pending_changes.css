.pending { display: flex; flex-wrap: wrap; gap: .4rem .8rem; align-items: center; justify-content: space-between; padding: .5rem .8rem; border: 1px solid var(--lamp); border-radius: 9px; background: var(--background); font-size: .85rem }
