.hourglass { height: 3px; background: var(--hers); transform-origin: left; animation: run linear }
@keyframes run { from { scale: 0 1 } }
