.moving { transition: transform 1s cubic-bezier(0.5, 0, 0.2, 1.1) }

.applause { margin-block: auto; text-align: center }
.applause :global(.portrait) { width: min(13rem, 45vw); height: min(13rem, 30vw); margin: 0 auto 0.5rem; rotate: -7deg }
section.applause > h2 { font-size: 1.6rem }
.applause p { margin: 0 0 0.5rem; font-size: 1rem }
.applause button, .applause :global(a) { min-height: 2.75rem }
