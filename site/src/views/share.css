input { width: 100%; }
.notice { min-height: 1lh; }
