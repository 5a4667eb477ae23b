{"name":"Werk Nord","roll":{"size":5,"lists":[{"id":1,"name":"A","votes":150},{"id":7,"name":"B","votes":110}],"people":[{"id":2,"list":1,"details":{"name":"Anna","gender":"woman","email":""},"is_elected":true},{"id":3,"list":1,"details":{"name":"Axel","gender":"man","email":""},"is_elected":true},{"id":4,"list":1,"details":{"name":"Anton","gender":"man","email":""},"is_elected":true},{"id":5,"list":1,"details":{"name":"Arne","gender":"man","email":""},"is_elected":false},{"id":6,"list":1,"details":{"name":"Alma","gender":"woman","email":""},"is_elected":false},{"id":8,"list":7,"details":{"name":"Bert","gender":"man","email":""},"is_elected":true},{"id":9,"list":7,"details":{"name":"Berta","gender":"woman","email":""},"is_elected":true},{"id":10,"list":7,"details":{"name":"Bodo","gender":"man","email":""},"is_elected":false},{"id":11,"list":7,"details":{"name":"Bea","gender":"woman","email":""},"is_elected":false}],"rules":{"minority":"woman","minimum":2,"minimum_crosses_lists":true,"exhaustion":"next_quotient"},"next_id":12},"meetings":{"all":[[1,{"notice":{"title":"Regular meeting","day":"2027-03-01","start":"09:05:00","place":"Room 2"},"items":[{"id":2,"title":"Topic 1","involved":[],"away":[]},{"id":3,"title":"Topic 2","involved":[9],"away":[]},{"id":4,"title":"Topic 3","involved":[],"away":[]}],"sent":[],"record":{"roll":{"size":5,"lists":[{"id":1,"name":"A","votes":150},{"id":7,"name":"B","votes":110}],"people":[{"id":2,"list":1,"details":{"name":"Anna","gender":"woman","email":""},"is_elected":true},{"id":3,"list":1,"details":{"name":"Axel","gender":"man","email":""},"is_elected":true},{"id":4,"list":1,"details":{"name":"Anton","gender":"man","email":""},"is_elected":true},{"id":5,"list":1,"details":{"name":"Arne","gender":"man","email":""},"is_elected":false},{"id":6,"list":1,"details":{"name":"Alma","gender":"woman","email":""},"is_elected":false},{"id":8,"list":7,"details":{"name":"Bert","gender":"man","email":""},"is_elected":true},{"id":9,"list":7,"details":{"name":"Berta","gender":"woman","email":""},"is_elected":true},{"id":10,"list":7,"details":{"name":"Bodo","gender":"man","email":""},"is_elected":false},{"id":11,"list":7,"details":{"name":"Bea","gender":"woman","email":""},"is_elected":false}],"rules":{"minority":"woman","minimum":2,"minimum_crosses_lists":true,"exhaustion":"next_quotient"},"next_id":12},"in_office":{"bench":{"seats":[{"list":1,"holder":2},{"list":1,"holder":3},{"list":1,"holder":4},{"list":7,"holder":8},{"list":7,"holder":9}]},"calls":[]},"meeting":{"bench":{"seats":[{"list":1,"holder":2},{"list":1,"holder":3},{"list":1,"holder":5},{"list":7,"holder":8},{"list":7,"holder":9}]},"calls":[{"opening":{"seat":2,"leaver":4,"cause":{"absent":{"id":1,"person":4,"excuse":"holiday","from":"2027-03-01","to":"2027-03-01"}}},"vacancy":{"list":1,"needs_minority":false},"called":5,"passed_over":[],"lenders":[]}]},"items":[null,{"bench":{"seats":[{"list":1,"holder":2},{"list":1,"holder":3},{"list":1,"holder":5},{"list":7,"holder":8},{"list":7,"holder":11}]},"calls":[{"opening":{"seat":4,"leaver":9,"cause":"involved"},"vacancy":{"list":7,"needs_minority":true},"called":11,"passed_over":[{"person":10,"reason":"gender_minimum"}],"lenders":[]}]},null]},"sent_as_recorded":[2,3,5,8,9,11],"roll_call":{"first":[[5,{"reply":"did_not_come","missed":[]}]],"corrections":[]}}]],"next_id":5},"absences":[{"id":1,"person":4,"excuse":"holiday","from":"2027-03-01","to":"2027-03-01"}],"next_absence_id":2,"removed_names":[]}
