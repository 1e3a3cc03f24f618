.verdict { margin: 0; padding: 0.7rem var(--gutter); border: 2px solid var(--open); border-radius: var(--radius); color: var(--ink); background: var(--night); outline: none; }
