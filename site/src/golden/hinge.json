{"version":1,"job":{"title":"Hinge","set":{"brief":{"office":{"format":{"paper":"a4","top":25.0,"left":25.0,"right":15.0,"bottom":10.0,"caption_height":5.0},"min_lettering":3.2,"gap":8.0,"largest_scale":100},"figures":[{"id":1,"number":{"whole":1,"letter":0},"title":"","kind":"blank","width":70.0,"height":240.0,"lettering":3.2,"stays_upright":true},{"id":2,"number":{"whole":2,"letter":0},"title":"","kind":"blank","width":90.0,"height":120.0,"lettering":3.2,"stays_upright":false},{"id":3,"number":{"whole":3,"letter":0},"title":"","kind":"blank","width":12.5,"height":100.0,"lettering":3.2,"stays_upright":false},{"id":4,"number":{"whole":4,"letter":0},"title":"","kind":"blank","width":380.0,"height":100.0,"lettering":5.0,"stays_upright":false},{"id":5,"number":{"whole":5,"letter":0},"title":"","kind":"blank","width":150.0,"height":100.0,"lettering":5.0,"stays_upright":false},{"id":1005,"number":{"whole":5,"letter":1},"title":"","kind":"blank","width":100.0,"height":60.0,"lettering":4.0,"stays_upright":false}],"links":[{"bond":"sheet","ids":[2,3]},{"bond":"scale","ids":[4,5]}]},"sheets":[{"placements":[{"figure":{"id":1,"number":{"whole":1,"letter":0},"title":"","kind":"blank","width":70.0,"height":240.0,"lettering":3.2,"stays_upright":true},"scale":100,"outline":{"left":25.5,"top":36.0,"width":70.0,"height":240.0},"caption":{"left":50.7,"top":279.0,"width":19.5,"height":5.0}},{"figure":{"id":2,"number":{"whole":2,"letter":0},"title":"","kind":"blank","width":90.0,"height":120.0,"lettering":3.2,"stays_upright":false},"scale":100,"outline":{"left":104.5,"top":35.5,"width":90.0,"height":120.0},"caption":{"left":139.7,"top":158.5,"width":19.5,"height":5.0}},{"figure":{"id":3,"number":{"whole":3,"letter":0},"title":"","kind":"blank","width":12.5,"height":100.0,"lettering":3.2,"stays_upright":false},"scale":100,"outline":{"left":143.2,"top":176.5,"width":12.5,"height":100.0},"caption":{"left":139.7,"top":279.5,"width":19.5,"height":5.0}}],"is_sideways":false,"is_locked":true},{"placements":[{"figure":{"id":4,"number":{"whole":4,"letter":0},"title":"","kind":"blank","width":380.0,"height":100.0,"lettering":5.0,"stays_upright":false},"scale":66,"outline":{"left":28.5,"top":34.6,"width":66.0,"height":250.8},"caption":{"left":97.5,"top":150.3,"width":5.0,"height":19.5}},{"figure":{"id":5,"number":{"whole":5,"letter":0},"title":"","kind":"blank","width":150.0,"height":100.0,"lettering":5.0,"stays_upright":false},"scale":66,"outline":{"left":117.5,"top":176.3,"width":66.0,"height":99.0},"caption":{"left":186.5,"top":216.0,"width":5.0,"height":19.5}},{"figure":{"id":1005,"number":{"whole":5,"letter":1},"title":"","kind":"blank","width":100.0,"height":60.0,"lettering":4.0,"stays_upright":false},"scale":100,"outline":{"left":120.5,"top":44.8,"width":60.0,"height":100.0},"caption":{"left":183.5,"top":82.5,"width":5.0,"height":24.5}}],"is_sideways":true,"is_locked":false}]},"baseline":{"brief":{"office":{"format":{"paper":"a4","top":25.0,"left":25.0,"right":15.0,"bottom":10.0,"caption_height":5.0},"min_lettering":3.2,"gap":8.0,"largest_scale":100},"figures":[{"id":1,"number":{"whole":1,"letter":0},"title":"","kind":"blank","width":70.0,"height":240.0,"lettering":3.2,"stays_upright":true},{"id":2,"number":{"whole":2,"letter":0},"title":"","kind":"blank","width":90.0,"height":120.0,"lettering":3.2,"stays_upright":false},{"id":3,"number":{"whole":3,"letter":0},"title":"","kind":"blank","width":12.5,"height":100.0,"lettering":3.2,"stays_upright":false},{"id":4,"number":{"whole":4,"letter":0},"title":"","kind":"blank","width":380.0,"height":100.0,"lettering":5.0,"stays_upright":false},{"id":5,"number":{"whole":5,"letter":0},"title":"","kind":"blank","width":150.0,"height":100.0,"lettering":5.0,"stays_upright":false}],"links":[{"bond":"sheet","ids":[2,3]},{"bond":"scale","ids":[4,5]}]},"sheets":[{"placements":[{"figure":{"id":1,"number":{"whole":1,"letter":0},"title":"","kind":"blank","width":70.0,"height":240.0,"lettering":3.2,"stays_upright":true},"scale":100,"outline":{"left":25.5,"top":36.0,"width":70.0,"height":240.0},"caption":{"left":50.7,"top":279.0,"width":19.5,"height":5.0}},{"figure":{"id":2,"number":{"whole":2,"letter":0},"title":"","kind":"blank","width":90.0,"height":120.0,"lettering":3.2,"stays_upright":false},"scale":100,"outline":{"left":104.5,"top":35.5,"width":90.0,"height":120.0},"caption":{"left":139.7,"top":158.5,"width":19.5,"height":5.0}},{"figure":{"id":3,"number":{"whole":3,"letter":0},"title":"","kind":"blank","width":12.5,"height":100.0,"lettering":3.2,"stays_upright":false},"scale":100,"outline":{"left":143.2,"top":176.5,"width":12.5,"height":100.0},"caption":{"left":139.7,"top":279.5,"width":19.5,"height":5.0}}],"is_sideways":false,"is_locked":true},{"placements":[{"figure":{"id":4,"number":{"whole":4,"letter":0},"title":"","kind":"blank","width":380.0,"height":100.0,"lettering":5.0,"stays_upright":false},"scale":66,"outline":{"left":28.5,"top":34.6,"width":66.0,"height":250.8},"caption":{"left":97.5,"top":150.3,"width":5.0,"height":19.5}},{"figure":{"id":5,"number":{"whole":5,"letter":0},"title":"","kind":"blank","width":150.0,"height":100.0,"lettering":5.0,"stays_upright":false},"scale":66,"outline":{"left":117.5,"top":110.5,"width":66.0,"height":99.0},"caption":{"left":186.5,"top":150.3,"width":5.0,"height":19.5}}],"is_sideways":true,"is_locked":false}]}},"artwork":[]}
