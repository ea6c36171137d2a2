.tools { display: grid; grid-template: auto minmax(0, 1fr) / minmax(0, 1fr); height: 100% }
.switcher { justify-content: space-evenly; margin: 0 }
.tool { margin: 0; padding: 0 }
