/* You set off together, and then you stop and she doesn't. */
.runner { animation: run 2.4s linear backwards }
.rider { translate: 170px 0; animation: ride 6s backwards }

@keyframes run { from { translate: -110px 0 } }
@keyframes ride {
  from { translate: -110px 0; animation-timing-function: linear }
  40% { translate: 0 0; animation-timing-function: ease-out }
}
