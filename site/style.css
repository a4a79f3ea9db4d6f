@import "stet/look";

@palette { color: #e9b765; gray: cool }

#face { display: block; width: 900px; height: 700px }
