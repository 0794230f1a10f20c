.picture { animation: appear .6s }
.walker { transition: translate .9s ease-in-out, scale .9s }
.you.far-off { --hair: #b9bcc6; scale: .86 }

.picture :global(.spot) { transition: opacity .5s }
.decided :global(.spot) { opacity: 0 }
.picked-0 :global(.spot-0), .picked-1 :global(.spot-1), .picked-2 :global(.spot-2) { opacity: 1 }

.wish { stroke-width: 4; stroke-dasharray: .1 11.2; transform-box: fill-box; transform-origin: center; animation: turn 40s linear infinite }
.weather { animation: appear .5s .7s backwards, bob 1.6s ease-in-out infinite alternate }

@keyframes appear { from { opacity: 0 } }
@keyframes turn { to { rotate: 1turn } }
@keyframes bob { to { translate: 0 -5px } }
