@import "stet/look";

@palette { color: #9a4a26; gray: warm }

html, body { margin: 0; height: 100%; }
main { height: 100dvh; display: grid; }

.picture { position: relative; min-width: 0; overflow: hidden; background: #1b2440; }
.picture canvas { position: absolute; inset: 0; width: 100%; height: 100%; touch-action: none; }
.picture .alert { position: absolute; inset: 45% 2rem auto; }
