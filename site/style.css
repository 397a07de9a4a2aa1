@import "stet/look";

@palette { color: #e8b85c }

.stage { position: relative; width: 860px; height: 640px; overflow: hidden; }
.stage canvas { position: absolute; inset: 0; width: 100%; height: 100%; }
