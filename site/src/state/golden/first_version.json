{"day":{"board":{"line":[{"id":5,"name":"Mai","skills":["foot","shoulders"],"state":"away","rested_at":0,"bookings":[]},{"id":6,"name":"Dũng","skills":["body","foot","cupping"],"state":"available","rested_at":0,"bookings":[{"id":8,"client":"Chị Hạnh","slot":{"order":{"treatment":"body","minutes":60},"start":30064905,"rest":10}}]},{"id":7,"name":"Thảo","skills":["body","shoulders","hot_stone"],"state":"away","rested_at":0,"bookings":[]},{"id":1,"name":"Lan","skills":["body","foot","shoulders"],"state":{"with_client":{"slot":{"order":{"treatment":"body","minutes":60},"start":30064820,"rest":10},"source":"by_name"}},"rested_at":30064790,"bookings":[]},{"id":2,"name":"Minh","skills":["body","shoulders","acupressure","cupping"],"state":{"resting":30064865},"rested_at":30064865,"bookings":[]},{"id":4,"name":"Tuấn","skills":["body","foot","acupressure"],"state":"available","rested_at":30064850,"bookings":[]},{"id":3,"name":"Hoa","skills":["body","foot","hot_stone"],"state":{"with_client":{"slot":{"order":{"treatment":"body","minutes":90},"start":30064848,"rest":10},"source":"in_turn"}},"rested_at":30064790,"bookings":[{"id":9,"client":"Anh Bình","slot":{"order":{"treatment":"hot_stone","minutes":90},"start":30064980,"rest":10}}]}],"waiting":[{"ticket":7,"name":"Chú Khoa","order":{"treatment":"acupressure","minutes":60},"asked_for":{"id":2,"name":"Minh"}}],"work":[{"person":{"id":1,"name":"Lan"},"slot":{"order":{"treatment":"body","minutes":60},"start":30064720,"rest":10},"source":"in_turn","paid_minutes":60},{"person":{"id":3,"name":"Hoa"},"slot":{"order":{"treatment":"foot","minutes":45},"start":30064735,"rest":10},"source":"in_turn","paid_minutes":45},{"person":{"id":4,"name":"Tuấn"},"slot":{"order":{"treatment":"body","minutes":45},"start":30064795,"rest":10},"source":"in_turn","paid_minutes":45},{"person":{"id":2,"name":"Minh"},"slot":{"order":{"treatment":"acupressure","minutes":90},"start":30064765,"rest":10},"source":"in_turn","paid_minutes":90}],"house":{"rest":10,"is_request_a_turn":false},"last_id":9,"last_ticket":7},"diary":[{"number":1,"at":30064710,"event":{"joined":{"id":1,"name":"Lan"}}},{"number":2,"at":30064710,"event":{"joined":{"id":2,"name":"Minh"}}},{"number":3,"at":30064710,"event":{"joined":{"id":3,"name":"Hoa"}}},{"number":4,"at":30064710,"event":{"joined":{"id":4,"name":"Tuấn"}}},{"number":5,"at":30064710,"event":{"joined":{"id":5,"name":"Mai"}}},{"number":6,"at":30064710,"event":{"joined":{"id":6,"name":"Dũng"}}},{"number":7,"at":30064710,"event":{"joined":{"id":7,"name":"Thảo"}}},{"number":8,"at":30064710,"event":{"came_back":{"id":1,"name":"Lan"}}},{"number":9,"at":30064710,"event":{"came_back":{"id":2,"name":"Minh"}}},{"number":10,"at":30064710,"event":{"came_back":{"id":3,"name":"Hoa"}}},{"number":11,"at":30064710,"event":{"came_back":{"id":4,"name":"Tuấn"}}},{"number":12,"at":30064710,"event":{"came_back":{"id":5,"name":"Mai"}}},{"number":13,"at":30064710,"event":{"came_back":{"id":6,"name":"Dũng"}}},{"number":14,"at":30064720,"event":{"turn_taken":{"client":{"ticket":1,"name":"","order":{"treatment":"body","minutes":60}},"taker":{"id":1,"name":"Lan"},"slot":{"order":{"treatment":"body","minutes":60},"start":30064720,"rest":10},"skips":[],"went_to_back":true}}},{"number":15,"at":30064735,"event":{"turn_taken":{"client":{"ticket":2,"name":"","order":{"treatment":"foot","minutes":45}},"taker":{"id":3,"name":"Hoa"},"slot":{"order":{"treatment":"foot","minutes":45},"start":30064735,"rest":10},"skips":[{"person":{"id":2,"name":"Minh"},"reason":"lacks_skill"}],"went_to_back":true}}},{"number":16,"at":30064765,"event":{"turn_taken":{"client":{"ticket":3,"name":"","order":{"treatment":"acupressure","minutes":90}},"taker":{"id":2,"name":"Minh"},"slot":{"order":{"treatment":"acupressure","minutes":90},"start":30064765,"rest":10},"skips":[],"went_to_back":true}}},{"number":17,"at":30064780,"event":{"finished":[{"person":{"id":1,"name":"Lan"},"slot":{"order":{"treatment":"body","minutes":60},"start":30064720,"rest":10},"source":"in_turn","paid_minutes":60},30064790]}},{"number":18,"at":30064780,"event":{"finished":[{"person":{"id":3,"name":"Hoa"},"slot":{"order":{"treatment":"foot","minutes":45},"start":30064735,"rest":10},"source":"in_turn","paid_minutes":45},30064790]}},{"number":19,"at":30064790,"event":{"rest_ended":{"id":1,"name":"Lan"}}},{"number":20,"at":30064790,"event":{"rest_ended":{"id":3,"name":"Hoa"}}},{"number":21,"at":30064795,"event":{"turn_taken":{"client":{"ticket":4,"name":"","order":{"treatment":"body","minutes":45}},"taker":{"id":4,"name":"Tuấn"},"slot":{"order":{"treatment":"body","minutes":45},"start":30064795,"rest":10},"skips":[],"went_to_back":true}}},{"number":22,"at":30064800,"event":{"booked":[{"id":6,"name":"Dũng"},{"id":8,"client":"Chị Hạnh","slot":{"order":{"treatment":"body","minutes":60},"start":30064905,"rest":10}}]}},{"number":23,"at":30064805,"event":{"booked":[{"id":3,"name":"Hoa"},{"id":9,"client":"Anh Bình","slot":{"order":{"treatment":"hot_stone","minutes":90},"start":30064980,"rest":10}}]}},{"number":24,"at":30064820,"event":{"turn_taken":{"client":{"ticket":5,"name":"Cô Yến","order":{"treatment":"body","minutes":60},"asked_for":{"id":1,"name":"Lan"}},"taker":{"id":1,"name":"Lan"},"slot":{"order":{"treatment":"body","minutes":60},"start":30064820,"rest":10},"skips":[{"person":{"id":5,"name":"Mai"},"reason":"not_asked_for"},{"person":{"id":6,"name":"Dũng"},"reason":"not_asked_for"},{"person":{"id":7,"name":"Thảo"},"reason":"not_asked_for"}],"went_to_back":false}}},{"number":25,"at":30064840,"event":{"finished":[{"person":{"id":4,"name":"Tuấn"},"slot":{"order":{"treatment":"body","minutes":45},"start":30064795,"rest":10},"source":"in_turn","paid_minutes":45},30064850]}},{"number":26,"at":30064848,"event":{"turn_taken":{"client":{"ticket":6,"name":"","order":{"treatment":"body","minutes":90}},"taker":{"id":3,"name":"Hoa"},"slot":{"order":{"treatment":"body","minutes":90},"start":30064848,"rest":10},"skips":[{"person":{"id":5,"name":"Mai"},"reason":"lacks_skill"},{"person":{"id":6,"name":"Dũng"},"reason":{"booked":30064905}},{"person":{"id":7,"name":"Thảo"},"reason":"away"},{"person":{"id":1,"name":"Lan"},"reason":"with_client"}],"went_to_back":true}}},{"number":27,"at":30064850,"event":{"rest_ended":{"id":4,"name":"Tuấn"}}},{"number":28,"at":30064855,"event":{"finished":[{"person":{"id":2,"name":"Minh"},"slot":{"order":{"treatment":"acupressure","minutes":90},"start":30064765,"rest":10},"source":"in_turn","paid_minutes":90},30064865]}},{"number":29,"at":30064857,"event":{"client_queued":{"ticket":7,"name":"Chú Khoa","order":{"treatment":"acupressure","minutes":60},"asked_for":{"id":2,"name":"Minh"}}}},{"number":30,"at":30064860,"event":{"went_away":{"id":5,"name":"Mai"}}}]},"is_practice":true,"minutes_ahead":0}
