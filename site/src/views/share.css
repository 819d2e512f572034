input { width: 100%; }
.notice { min-height: 1lh; }

/* The heading and the buttons both fit on a phone that's held sideways. */
@media (max-height: 24rem) {
  h2 { margin: 0; }
  label, p, [readonly], footer { margin-block: 0.35rem 0; }
}

/* The field shows the whole of an ordinary name. */
@media (width < 20rem) { input { padding-inline: 0.3rem; font-size: min(1rem, 6.2vw); } }
