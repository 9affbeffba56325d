.versions { display: grid; grid-template-columns: repeat(auto-fit, minmax(min(26rem, 100%), 1fr)); gap: 1.25rem; align-items: start }
.truth { border-top: 3px solid var(--primary) }
.invitation { justify-items: center; align-items: center; padding: 1.5rem; border-radius: var(--radius); background: var(--hush-tint); text-align: center }
.invitation > button { place-self: center }
