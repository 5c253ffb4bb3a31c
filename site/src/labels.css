.level { background: color-mix(in srgb, var(--medal) 20%, transparent); color: var(--foreground) }
.level::before { content: ""; width: .6em; height: .6em; border-radius: 50%; background: var(--medal) }
.level-bronze { --medal: #b8703a }
.level-silver { --medal: #8792a3 }
.level-gold { --medal: #d9a514 }

.stance b { font-weight: 600; white-space: nowrap }
.foot-left { color: light-dark(#0e6a78, #74cfdd) }
.foot-right { color: var(--primary-text) }
