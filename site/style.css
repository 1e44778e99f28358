@import "stet/look";

@palette { color: #b5402f; gray: warm }

.drawing { color: #2c1c22 }
.figure { display: inline-block; width: 155px }
