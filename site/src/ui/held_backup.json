{"name":"Works","roll":{"size":5,"lists":[{"id":1,"name":"A","votes":150},{"id":6,"name":"B","votes":110}],"people":[{"id":2,"list":1,"details":{"name":"Anna","gender":"woman","email":""},"is_elected":true},{"id":3,"list":1,"details":{"name":"Axel","gender":"man","email":""},"is_elected":true},{"id":4,"list":1,"details":{"name":"Anton","gender":"man","email":""},"is_elected":true},{"id":5,"list":1,"details":{"name":"Arne","gender":"man","email":""},"is_elected":false},{"id":7,"list":6,"details":{"name":"Bert","gender":"man","email":""},"is_elected":true},{"id":8,"list":6,"details":{"name":"Berta","gender":"woman","email":""},"is_elected":true},{"id":9,"list":6,"details":{"name":"Bea","gender":"woman","email":""},"is_elected":false},{"id":10,"list":6,"details":{"name":"Bodo","gender":"man","email":""},"is_elected":false}],"rules":{"minority":"woman","minimum":2,"minimum_crosses_lists":true,"exhaustion":"next_quotient"},"next_id":11},"meetings":{"all":[[1,{"notice":{"title":"Regular meeting","day":"2027-03-01","start":"09:05:00","place":"Room 2"},"items":[],"sent":[],"record":{"roll":{"size":5,"lists":[{"id":1,"name":"A","votes":150},{"id":6,"name":"B","votes":110}],"people":[{"id":2,"list":1,"details":{"name":"Anna","gender":"woman","email":""},"is_elected":true},{"id":3,"list":1,"details":{"name":"Axel","gender":"man","email":""},"is_elected":true},{"id":4,"list":1,"details":{"name":"Anton","gender":"man","email":""},"is_elected":true},{"id":5,"list":1,"details":{"name":"Arne","gender":"man","email":""},"is_elected":false},{"id":7,"list":6,"details":{"name":"Bert","gender":"man","email":""},"is_elected":true},{"id":8,"list":6,"details":{"name":"Berta","gender":"woman","email":""},"is_elected":true},{"id":9,"list":6,"details":{"name":"Bea","gender":"woman","email":""},"is_elected":false},{"id":10,"list":6,"details":{"name":"Bodo","gender":"man","email":""},"is_elected":false}],"rules":{"minority":"woman","minimum":2,"minimum_crosses_lists":true,"exhaustion":"next_quotient"},"next_id":11},"in_office":{"bench":{"seats":[{"list":1,"holder":2},{"list":1,"holder":3},{"list":1,"holder":4},{"list":6,"holder":7},{"list":6,"holder":8}]},"calls":[]},"meeting":{"bench":{"seats":[{"list":1,"holder":9},{"list":1,"holder":3},{"list":1,"holder":4},{"list":6,"holder":7},{"list":6,"holder":10}]},"calls":[{"opening":{"seat":0,"leaver":2,"cause":{"absent":{"id":1,"person":2,"excuse":"illness","from":"2027-03-01","to":"2027-03-01"}}},"vacancy":{"list":1,"needs_minority":true},"called":9,"passed_over":[{"person":5,"reason":"gender_minimum"}],"lenders":[{"list":6,"votes":110,"divisor":3}]},{"opening":{"seat":4,"leaver":8,"cause":{"absent":{"id":2,"person":8,"excuse":"illness","from":"2027-03-01","to":"2027-03-01"}}},"vacancy":{"list":6,"needs_minority":true},"called":10,"passed_over":[{"person":9,"reason":"already_seated"}],"lenders":[]}]},"items":[]}}]],"next_id":2},"absences":[{"id":1,"person":2,"excuse":"illness","from":"2027-03-01","to":"2027-03-01"},{"id":2,"person":8,"excuse":"illness","from":"2027-03-01","to":"2027-03-01"}],"next_absence_id":3}
