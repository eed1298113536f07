.their-changes { display: grid; gap: 0.35rem; padding-block: 0.5rem; overflow-wrap: anywhere }
p { max-width: none }
ul { display: grid; gap: 0.35rem; margin: 0; padding: 0 }
li { display: flex; flex-wrap: wrap; align-items: center; justify-content: space-between; gap: 0.2rem 1rem; margin: 0 }
button { height: auto; min-height: 1.75rem; max-width: 100%; white-space: normal }
