.evening { animation: arrive 1s }
.grayed { --hair: #b9bcc6 }

.connection { stroke-dasharray: 1; animation: connect 2.5s ease-in-out }
.note { animation: deliver 2.5s ease-in-out }

@keyframes connect { from { stroke-dashoffset: 1 } }
@keyframes deliver { from { translate: 340px 0; opacity: 0 } 50% { translate: 170px -110px; opacity: 1 } }
