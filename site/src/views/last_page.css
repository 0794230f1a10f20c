.last-words { justify-items: center; max-width: 38rem; margin: 0 auto; padding-block: 2rem; text-align: center }
.last-words > * { animation: arrive 1.5s backwards }
.last-words .prose { font-size: 1.25rem }
.last-words .thinking, .last-words .retelling { animation-delay: 2.5s }
