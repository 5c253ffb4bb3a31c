.repairs { max-width: 54rem }
.repairs form { max-width: none }
form h2 { font: 600 1.3rem var(--font-heading) }
.loss { --gap: .4rem; padding-top: 1rem; border-top: 1px solid var(--border) }
.released-cue { gap: .2rem 1rem; margin-top: .4rem }
.settled { display: flex; gap: .4rem; align-items: center; margin-top: .4rem; font-weight: 500 }
