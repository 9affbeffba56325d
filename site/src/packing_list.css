details { padding-block: .5rem }
li { display: grid; gap: 0 }
small { margin-inline-start: 1.6rem }
