{"version":1,"job":{"title":"Hinge","set":{"brief":{"office":{"format":{"paper":"a4","top":25.0,"left":25.0,"right":15.0,"bottom":10.0,"caption_height":5.0},"min_lettering":3.2,"gap":8.0,"largest_scale":100},"figures":[{"id":1,"number":{"whole":1,"letter":0},"title":"","kind":"blank","width":170.0,"height":115.0,"lettering":4.0,"stays_upright":false},{"id":2,"number":{"whole":2,"letter":0},"title":"","kind":"blank","width":170.0,"height":115.0,"lettering":4.0,"stays_upright":false},{"id":3,"number":{"whole":3,"letter":0},"title":"","kind":"blank","width":170.0,"height":115.0,"lettering":3.5,"stays_upright":false},{"id":4,"number":{"whole":4,"letter":0},"title":"","kind":"blank","width":170.0,"height":115.0,"lettering":4.0,"stays_upright":false},{"id":5,"number":{"whole":5,"letter":0},"title":"","kind":"blank","width":170.0,"height":115.0,"lettering":4.0,"stays_upright":false},{"id":6,"number":{"whole":6,"letter":0},"title":"","kind":"blank","width":170.0,"height":115.0,"lettering":4.0,"stays_upright":false}],"links":[]},"sheets":[{"placements":[{"figure":{"id":1,"number":{"whole":1,"letter":0},"title":"","kind":"blank","width":170.0,"height":115.0,"lettering":4.0,"stays_upright":false},"scale":100,"outline":{"left":25.0,"top":33.0,"width":170.0,"height":115.0},"caption":{"left":100.2,"top":151.0,"width":19.5,"height":5.0}},{"figure":{"id":2,"number":{"whole":2,"letter":0},"title":"","kind":"blank","width":170.0,"height":115.0,"lettering":4.0,"stays_upright":false},"scale":100,"outline":{"left":25.0,"top":164.0,"width":170.0,"height":115.0},"caption":{"left":100.2,"top":282.0,"width":19.5,"height":5.0}}],"is_sideways":false,"is_locked":true},{"placements":[{"figure":{"id":3,"number":{"whole":3,"letter":0},"title":"","kind":"blank","width":170.0,"height":115.0,"lettering":3.5,"stays_upright":false},"scale":100,"outline":{"left":25.0,"top":33.0,"width":170.0,"height":115.0},"caption":{"left":100.2,"top":151.0,"width":19.5,"height":5.0}},{"figure":{"id":4,"number":{"whole":4,"letter":0},"title":"","kind":"blank","width":170.0,"height":115.0,"lettering":4.0,"stays_upright":false},"scale":100,"outline":{"left":25.0,"top":164.0,"width":170.0,"height":115.0},"caption":{"left":100.2,"top":282.0,"width":19.5,"height":5.0}}],"is_sideways":false,"is_locked":true,"approved":[{"figure":{"id":3,"number":{"whole":3,"letter":0},"title":"","kind":"blank","width":170.0,"height":115.0,"lettering":4.0,"stays_upright":false},"scale":100,"outline":{"left":25.0,"top":33.0,"width":170.0,"height":115.0},"caption":{"left":100.2,"top":151.0,"width":19.5,"height":5.0}},{"figure":{"id":4,"number":{"whole":4,"letter":0},"title":"","kind":"blank","width":170.0,"height":115.0,"lettering":4.0,"stays_upright":false},"scale":100,"outline":{"left":25.0,"top":164.0,"width":170.0,"height":115.0},"caption":{"left":100.2,"top":282.0,"width":19.5,"height":5.0}}]},{"placements":[{"figure":{"id":5,"number":{"whole":5,"letter":0},"title":"","kind":"blank","width":170.0,"height":115.0,"lettering":4.0,"stays_upright":false},"scale":100,"outline":{"left":25.0,"top":33.0,"width":170.0,"height":115.0},"caption":{"left":100.2,"top":151.0,"width":19.5,"height":5.0}},{"figure":{"id":6,"number":{"whole":6,"letter":0},"title":"","kind":"blank","width":170.0,"height":115.0,"lettering":4.0,"stays_upright":false},"scale":100,"outline":{"left":25.0,"top":164.0,"width":170.0,"height":115.0},"caption":{"left":100.2,"top":282.0,"width":19.5,"height":5.0}}],"is_sideways":false,"is_locked":false}]},"baseline":{"brief":{"office":{"format":{"paper":"a4","top":25.0,"left":25.0,"right":15.0,"bottom":10.0,"caption_height":5.0},"min_lettering":3.2,"gap":8.0,"largest_scale":100},"figures":[{"id":1,"number":{"whole":1,"letter":0},"title":"","kind":"blank","width":170.0,"height":115.0,"lettering":4.0,"stays_upright":false},{"id":2,"number":{"whole":2,"letter":0},"title":"","kind":"blank","width":170.0,"height":115.0,"lettering":4.0,"stays_upright":false},{"id":3,"number":{"whole":3,"letter":0},"title":"","kind":"blank","width":170.0,"height":115.0,"lettering":4.0,"stays_upright":false},{"id":4,"number":{"whole":4,"letter":0},"title":"","kind":"blank","width":170.0,"height":115.0,"lettering":4.0,"stays_upright":false},{"id":5,"number":{"whole":5,"letter":0},"title":"","kind":"blank","width":170.0,"height":115.0,"lettering":4.0,"stays_upright":false},{"id":6,"number":{"whole":6,"letter":0},"title":"","kind":"blank","width":170.0,"height":115.0,"lettering":4.0,"stays_upright":false}],"links":[]},"sheets":[{"placements":[{"figure":{"id":1,"number":{"whole":1,"letter":0},"title":"","kind":"blank","width":170.0,"height":115.0,"lettering":4.0,"stays_upright":false},"scale":100,"outline":{"left":25.0,"top":33.0,"width":170.0,"height":115.0},"caption":{"left":100.2,"top":151.0,"width":19.5,"height":5.0}},{"figure":{"id":2,"number":{"whole":2,"letter":0},"title":"","kind":"blank","width":170.0,"height":115.0,"lettering":4.0,"stays_upright":false},"scale":100,"outline":{"left":25.0,"top":164.0,"width":170.0,"height":115.0},"caption":{"left":100.2,"top":282.0,"width":19.5,"height":5.0}}],"is_sideways":false,"is_locked":true},{"placements":[{"figure":{"id":3,"number":{"whole":3,"letter":0},"title":"","kind":"blank","width":170.0,"height":115.0,"lettering":4.0,"stays_upright":false},"scale":100,"outline":{"left":25.0,"top":33.0,"width":170.0,"height":115.0},"caption":{"left":100.2,"top":151.0,"width":19.5,"height":5.0}},{"figure":{"id":4,"number":{"whole":4,"letter":0},"title":"","kind":"blank","width":170.0,"height":115.0,"lettering":4.0,"stays_upright":false},"scale":100,"outline":{"left":25.0,"top":164.0,"width":170.0,"height":115.0},"caption":{"left":100.2,"top":282.0,"width":19.5,"height":5.0}}],"is_sideways":false,"is_locked":false},{"placements":[{"figure":{"id":5,"number":{"whole":5,"letter":0},"title":"","kind":"blank","width":170.0,"height":115.0,"lettering":4.0,"stays_upright":false},"scale":100,"outline":{"left":25.0,"top":33.0,"width":170.0,"height":115.0},"caption":{"left":100.2,"top":151.0,"width":19.5,"height":5.0}},{"figure":{"id":6,"number":{"whole":6,"letter":0},"title":"","kind":"blank","width":170.0,"height":115.0,"lettering":4.0,"stays_upright":false},"scale":100,"outline":{"left":25.0,"top":164.0,"width":170.0,"height":115.0},"caption":{"left":100.2,"top":282.0,"width":19.5,"height":5.0}}],"is_sideways":false,"is_locked":false}]}},"artwork":[]}
