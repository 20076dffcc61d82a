.households { display: grid; grid-template-columns: repeat(auto-fill, minmax(min(100%, 17.5rem), 1fr)); gap: 0.8rem; margin-top: 0.6rem }
.stale { display: flex; align-items: center; justify-content: space-between; gap: 0.8rem; margin-bottom: 0.6rem; padding: 0.4rem 0.8rem; border-radius: 10px; background: #f9d98c }
