.papers { width: 34rem }
textarea { min-height: 7.5rem; max-height: 35dvh }
code { white-space: nowrap }
