{
  "deps/extra/data_table/data_table.Say.table_search: Search": "Tìm",
  "deps/extra/data_table/data_table.Say.table_filter: Filter by {column}": "Lọc theo {column}",
  "deps/extra/data_table/data_table.Say.table_filter_in_use: Filter by {column} ({count, number})": "Lọc theo {column} ({count, number})",
  "deps/extra/data_table/data_table.Say.table_yes: Yes": "Có",
  "deps/extra/data_table/data_table.Say.table_no: No": "Không",
  "deps/extra/data_table/data_table.Say.table_number: {n, number}": "{n, number}",
  "deps/extra/data_table/data_table.Say.table_reset: Reset": "Đặt lại",
  "deps/extra/data_table/data_table.Say.table_columns: Columns": "Các cột",
  "deps/extra/data_table/data_table.Say.table_resize: Resize {column}": "Đổi độ rộng cột {column}",
  "deps/extra/data_table/data_table.Say.table_sort: Sort by": "Xếp theo",
  "deps/extra/data_table/data_table.Say.table_unsorted: Default order": "Thứ tự mặc định",
  "deps/extra/data_table/data_table.Say.table_ascending: {column}, ascending": "{column}, tăng dần",
  "deps/extra/data_table/data_table.Say.table_descending: {column}, descending": "{column}, giảm dần",
  "deps/extra/data_table/data_table.Say.table_sort_rank: {column}, sort {rank, number}": "{column}, ưu tiên {rank, number}",
  "deps/extra/data_table/data_table.Say.table_blank: (blank)": "(trống)",
  "deps/extra/data_table/data_table.Say.table_loading: Loading…": "Đang tải…",
  "deps/extra/data_table/data_table.Say.table_no_rows: Nothing here yet": "Chưa có gì",
  "deps/extra/data_table/data_table.Say.table_no_matches: No results": "Không có kết quả",
  "deps/extra/data_table/data_table.Say.table_no_matches_hint: Try other words, or fewer filters.": "Hãy thử từ khác, hoặc bớt bộ lọc.",
  "deps/extra/data_table/data_table.Say.table_clear_filters: Clear filters": "Bỏ bộ lọc",
  "deps/extra/data_table/data_table.Say.table_select_row: Select {row}": "Chọn {row}",
  "deps/extra/data_table/data_table.Say.table_select_page: Select all rows shown": "Chọn mọi dòng đang hiện",
  "deps/extra/data_table/data_table.Say.table_select_all: Select all {total, number}": "Chọn cả {total, number}",
  "deps/extra/data_table/data_table.Say.table_selected: {count, number} of {total, number} selected": "Đã chọn {count, number} trên {total, number}",
  "deps/extra/data_table/data_table.Say.table_clear_selection: Clear selection": "Bỏ chọn",
  "deps/extra/data_table/data_table.Say.table_showing: {first, number}–{last, number} of {total, number}": "{first, number}–{last, number} trên {total, number}",
  "deps/extra/data_table/data_table.Say.table_page_size: Rows per page": "Số dòng mỗi trang",
  "deps/extra/data_table/pagination.Say.pagination_pages: Pages": "Các trang",
  "deps/extra/data_table/pagination.Say.pagination_page: Page {page, number}": "Trang {page, number}",
  "deps/extra/data_table/pagination.Say.pagination_number: {page, number}": "{page, number}",
  "deps/extra/data_table/pagination.Say.pagination_previous: Previous page": "Trang trước",
  "deps/extra/data_table/pagination.Say.pagination_next: Next page": "Trang sau",
  "deps/extra/sortable/sortable.Say.sortable_handle: Move {row}": "Di chuyển {row}",
  "deps/extra/sortable/sortable.Say.sortable_lifted: Picked up {row}, {at} of {count} in {list}. The arrow keys move it, Space drops it, and Escape cancels.": "Đã nhấc {row}, thứ {at} trên {count} trong {list}. Phím mũi tên để di chuyển, phím cách để thả, Escape để hủy.",
  "deps/extra/sortable/sortable.Say.sortable_moved: {row} is {at} of {count} in {list}.": "{row} ở thứ {at} trên {count} trong {list}.",
  "deps/extra/sortable/sortable.Say.sortable_dropped: Dropped {row}, {at} of {count} in {list}.": "Đã thả {row}, thứ {at} trên {count} trong {list}.",
  "deps/extra/sortable/sortable.Say.sortable_canceled: Canceled. {row} is back at {at} of {count} in {list}.": "Đã hủy. {row} trở về thứ {at} trên {count} trong {list}.",
  "deps/extra/sortable/sortable.Say.sortable_gone: {row} is no longer in {list}.": "{row} không còn trong {list}.",
  "site/src/words/labels.Label.title: Fair Turns": "Lượt Công Bằng",
  "site/src/words/labels.Label.tagline: The front desk's turn board": "Bảng xếp lượt ở quầy lễ tân",
  "site/src/words/labels.Label.available: Available": "Đang rảnh",
  "site/src/words/labels.Label.with_client: With a client": "Đang có khách",
  "site/src/words/labels.Label.resting: Resting": "Đang nghỉ",
  "site/src/words/labels.Label.away: Away": "Vắng mặt",
  "site/src/words/labels.Label.cards: Therapists": "Kỹ thuật viên",
  "site/src/words/labels.Label.nobody: Nobody": "Không có ai",
  "site/src/words/labels.Label.place: Place {number} in line": "Thứ {number} trong hàng",
  "site/src/words/labels.Label.next_turn: Next turn": "Tới lượt",
  "site/src/words/labels.Label.kept: Kept for a party": "Được giữ cho một nhóm khách",
  "site/src/words/phrases.Phrase.next_turn: {name} has the next turn.": "Tới lượt {name}.",
  "site/src/words/labels.Label.until: Until {time}": "Đến {time}",
  "site/src/words/labels.Label.treatment_until: {treatment} until {time}": "{treatment} đến {time}",
  "site/src/words/labels.Label.for_client: For {client}": "Cho {client}",
  "site/src/words/labels.Label.minutes_left: {count, plural, one {# minute} other {# minutes}} left": "Còn {count} phút",
  "site/src/words/labels.Label.time_is_up: {over, plural, =0 {Time is up} one {# minute over} other {# minutes over}}": "{over, plural, =0 {Đã hết giờ} other {Quá # phút}}",
  "site/src/words/phrases.Phrase.time_is_up: Time is up for {name}'s client.": "Khách của {name} đã hết giờ.",
  "site/src/words/labels.Label.booked_at: Booked at {time}": "Có hẹn lúc {time}",
  "site/src/words/labels.Label.latest: Latest announcement": "Thông báo mới nhất",
  "site/src/words/labels.Label.welcome: Every change is announced here. Press N for a walk-in, or ? for all the keys.": "Mọi thay đổi đều được báo ở đây. Nhấn N khi có khách đến, hoặc ? để xem các phím.",
  "site/src/words/labels.Label.card_keys: Arrows go between cards. 1 to 4 move a card to that lane, M adds 15 minutes, and Enter opens its menu.": "Phím mũi tên để đi giữa các thẻ. Phím 1 đến 4 chuyển thẻ sang cột đó, phím M thêm 15 phút, Enter mở menu của thẻ.",
  "site/src/words/labels.Label.take_client: Take a client": "Nhận khách",
  "site/src/words/labels.Label.take_break: Take a break": "Nghỉ giải lao",
  "site/src/words/labels.Label.go_away: Go away": "Báo vắng",
  "site/src/words/labels.Label.come_back: Come back": "Trở lại",
  "site/src/words/labels.Label.end_rest: End the rest": "Thôi nghỉ",
  "site/src/words/labels.Label.finish: Finish, and rest": "Làm xong, và nghỉ",
  "site/src/words/labels.Label.cut_short: Client left early: pay the minutes worked": "Khách về sớm: tính số phút đã làm",
  "site/src/words/labels.Label.add_minutes: Add 15 minutes": "Thêm 15 phút",
  "site/src/words/labels.Label.pay_worked: Pay the minutes worked": "Tính số phút đã làm",
  "site/src/words/labels.Label.pay_in_full: Pay in full": "Tính đủ cả suất",
  "site/src/words/labels.Label.new_walk_in: New walk-in": "Khách mới đến",
  "site/src/words/labels.Label.start_client: Start a waiting client": "Nhận khách đang chờ",
  "site/src/words/labels.Label.treatment: Treatment": "Dịch vụ",
  "site/src/words/labels.Label.length: Length in minutes": "Số phút",
  "site/src/words/labels.Label.asks_for: Asks for": "Khách yêu cầu",
  "site/src/words/labels.Label.whoever_is_next: Whoever's turn it is": "Ai tới lượt cũng được",
  "site/src/words/labels.Label.optional_name: Client's name, if given": "Tên khách, nếu có",
  "site/src/words/labels.Label.add_companion: Add a companion": "Thêm người đi cùng",
  "site/src/words/labels.Label.companion: Companion {number}": "Người đi cùng {number}",
  "site/src/words/labels.Label.remove_companion: Remove companion {number}": "Xóa người đi cùng {number}",
  "site/src/words/labels.Label.add_walk_in: Add walk-in": "Thêm khách",
  "site/src/words/labels.Label.cancel: Cancel": "Hủy",
  "site/src/words/labels.Label.waiting_clients: Waiting clients": "Khách đang chờ",
  "site/src/words/labels.Label.nobody_waiting: Nobody is waiting.": "Không có khách chờ.",
  "site/src/words/labels.Label.asked_for: Asked for {name}.": "Yêu cầu {name}.",
  "site/src/words/labels.Label.remove: Remove": "Xóa",
  "site/src/words/labels.Label.remove_named: Remove {name}": "Xóa {name}",
  "site/src/words/labels.Label.together: Together": "Đi cùng nhau",
  "site/src/words/labels.Label.split: Split": "Tách",
  "site/src/words/labels.Label.split_named: Split {names}": "Tách {names}",
  "site/src/words/labels.Label.client_asks_for: A client asks for {name}": "Có khách yêu cầu {name}",
  "site/src/words/labels.Label.key: key": "phím",
  "site/src/words/labels.Label.ask: Ask the board": "Hỏi bảng",
  "site/src/words/labels.Label.whose_turn: Whose turn?": "Tới lượt ai?",
  "site/src/words/labels.Label.why: Why skipped?": "Vì sao bỏ qua?",
  "site/src/words/labels.Label.why_this_card: Why was this card's therapist skipped?": "Vì sao người ở thẻ này bị bỏ qua?",
  "site/src/words/labels.Label.why_named: Why was {name} skipped?": "Vì sao {name} bị bỏ qua?",
  "site/src/words/labels.Label.expected_wait: Expected wait": "Chờ bao lâu?",
  "site/src/words/phrases.Phrase.expected_wait: About {count, plural, one {# minute} other {# minutes}}, with {name} at {time}.": "Khoảng {count} phút, {name} nhận lúc {time}.",
  "site/src/words/labels.Label.repeat: Say again": "Nhắc lại",
  "site/src/words/labels.Label.go_to_cards: Go to the cards": "Đến các thẻ",
  "site/src/words/labels.Label.find_command: Find a command": "Tìm lệnh",
  "site/src/words/labels.Label.waits_heading: Wait for a {length}-minute treatment": "Thời gian chờ, suất {length} phút",
  "site/src/words/phrases.Phrase.waits_heading: {waiting, plural, =0 {Nobody is} one {# client is} other {# clients are}} waiting. For a new client, at {length} minutes:": "{waiting, plural, =0 {Không có khách chờ} other {Có # khách đang chờ}}. Với khách mới, suất {length} phút:",
  "site/src/words/labels.Label.now_with: Now, {name}": "Có ngay, {name}",
  "site/src/words/labels.Label.minutes_with: {count} min, {name}": "{count} phút, {name}",
  "site/src/words/labels.Label.nobody_here: Nobody here": "Không có ai",
  "site/src/words/labels.Label.help: Keys and rules": "Phím và quy tắc",
  "site/src/words/labels.Label.close: Close": "Đóng",
  "site/src/words/labels.Label.keys_heading: Keys": "Các phím",
  "site/src/words/labels.Label.reader_hint: With a screen reader, the single keys work while you're on a card, or in focus mode.": "Khi dùng trình đọc màn hình, các phím đơn hoạt động lúc bạn đang ở một thẻ, hoặc ở chế độ focus.",
  "site/src/words/labels.Label.rules_heading: How turns work": "Cách xếp lượt",
  "site/src/words/labels.Label.rule_turns: A walk-in goes to the first therapist in line who can take them. That therapist goes to the back.": "Khách không hẹn trước được giao cho người đầu tiên trong hàng có thể nhận. Người đó xuống cuối hàng.",
  "site/src/words/labels.Label.rule_skips: Anyone who is passed over keeps their place, whether for a skill, a booking, a rest or being away.": "Ai bị bỏ qua vẫn giữ chỗ, dù là do tay nghề, có hẹn, đang nghỉ hay vắng mặt.",
  "site/src/words/labels.Label.rule_rests: A rest follows every client, and can't be cut short. A walk-in and its rest have to end before the next booking.": "Sau mỗi khách phải nghỉ, và không được nghỉ ngắn hơn. Suất làm và giờ nghỉ phải xong trước lịch hẹn kế tiếp.",
  "site/src/words/labels.Label.rule_requests: A booking doesn't use a turn. Nor does a client who asks for someone by name, unless the house rules say so.": "Khách hẹn trước không tính lượt. Khách yêu cầu đích danh cũng vậy, trừ khi nội quy định khác.",
  "site/src/words/labels.Label.rule_parties: Clients who come together start together, with the therapists earliest in line. Those whom a waiting party expects are kept for it, and take a later client only if they can finish and rest in time.": "Khách đi cùng nhau được bắt đầu cùng lúc, với những người đứng đầu hàng. Ai được giữ cho một nhóm khách đang chờ thì chỉ nhận khách đến sau nếu kịp làm xong và nghỉ.",
  "site/src/words/labels.Label.rule_pay: A finished treatment pays the minutes that were sold. If the client leaves early, it pays the minutes worked. A finish before half of the time asks which to pay.": "Suất làm xong được tính đủ số phút đã bán. Nếu khách về sớm thì tính số phút đã làm. Nếu báo xong khi chưa được nửa thời gian, bảng sẽ hỏi cách tính.",
  "site/src/words/labels.Label.screens: Screens": "Các màn hình",
  "site/src/words/labels.Label.board: Board": "Bảng",
  "site/src/words/labels.Label.paid_minutes: Paid minutes": "Phút công",
  "site/src/words/labels.Label.hear_paid: Today's minutes": "Phút công hôm nay",
  "site/src/words/labels.Label.paid_on: {count, plural, one {# paid minute} other {# paid minutes}} on {day}": "{count} phút công, ngày {day}",
  "site/src/words/labels.Label.pay_hint: A treatment counts once it's finished, on the day that it began.": "Mỗi suất được tính khi làm xong, vào ngày bắt đầu suất đó.",
  "site/src/words/labels.Label.therapist: Therapist": "Kỹ thuật viên",
  "site/src/words/labels.Label.in_turn: Clients in turn": "Khách theo lượt",
  "site/src/words/labels.Label.by_name: Asked for by name": "Khách yêu cầu",
  "site/src/words/labels.Label.by_booking: Booked clients": "Khách hẹn trước",
  "site/src/words/labels.Label.day: Day": "Ngày",
  "site/src/words/labels.Label.download: Download as a spreadsheet": "Tải bảng tính",
  "site/src/words/labels.Label.day_not_whole: Some of this day's treatments are no longer kept, so these minutes may be too low.": "Một số suất của ngày này không còn được lưu, nên số phút công có thể bị thiếu.",
  "site/src/words/labels.Label.no_team_yet: There's nobody on the team yet.": "Nhóm chưa có ai.",
  "site/src/words/labels.Label.bookings: Bookings": "Lịch hẹn",
  "site/src/words/labels.Label.bookings_hint: When a booked client comes, move their therapist's card to With a client.": "Khi khách hẹn đến, hãy chuyển thẻ của kỹ thuật viên sang cột Đang có khách.",
  "site/src/words/labels.Label.new_booking: New booking": "Hẹn mới",
  "site/src/words/labels.Label.book: Book": "Đặt hẹn",
  "site/src/words/labels.Label.book_named: Book {name}": "Đặt hẹn với {name}",
  "site/src/words/labels.Label.begin_booking: Begin the booking for {client}": "Bắt đầu suất hẹn của {client}",
  "site/src/words/labels.Label.cancel_booking: Cancel {client} at {time}": "Hủy hẹn của {client} lúc {time}",
  "site/src/words/labels.Label.no_bookings: No bookings are coming up.": "Không có lịch hẹn sắp tới.",
  "site/src/words/labels.Label.client: Client": "Khách",
  "site/src/words/labels.Label.client_name: Client's name": "Tên khách",
  "site/src/words/labels.Label.time: Time": "Giờ",
  "site/src/words/labels.Label.needs_client_name: Give the client's name.": "Hãy nhập tên khách.",
  "site/src/words/labels.Label.needs_time: Give a day and a time that are still to come.": "Hãy nhập ngày và giờ sắp tới.",
  "site/src/words/labels.Label.undo: Undo": "Hoàn tác",
  "site/src/words/labels.Label.redo: Redo": "Làm lại",
  "site/src/words/labels.Label.diary: Diary": "Nhật ký",
  "site/src/words/labels.Label.diary_hint: Every change, newest first, with the reason for each skip.": "Mọi thay đổi, mới nhất ở trên, kèm lý do của từng lần bỏ qua.",
  "site/src/words/labels.Label.empty_diary: Nothing has happened yet.": "Chưa có gì xảy ra.",
  "site/src/words/labels.Label.show_earlier: Show earlier": "Xem cũ hơn",
  "site/src/words/labels.Label.team: Team": "Nhóm",
  "site/src/words/labels.Label.team_hint: In the order of their turns. Move someone by their handle, as for a morning draw. The diary records it.": "Xếp theo thứ tự lượt. Dùng tay nắm để đổi chỗ, chẳng hạn khi bốc thăm buổi sáng. Nhật ký sẽ ghi lại.",
  "site/src/words/labels.Label.turn_order: Order of turns": "Thứ tự lượt",
  "site/src/words/labels.Label.add_therapist: Add a therapist": "Thêm kỹ thuật viên",
  "site/src/words/labels.Label.edit: Edit": "Sửa",
  "site/src/words/labels.Label.edit_named: Edit {name}": "Sửa {name}",
  "site/src/words/labels.Label.name: Name": "Tên",
  "site/src/words/labels.Label.skills: Treatments that they give": "Các dịch vụ làm được",
  "site/src/words/labels.Label.save: Save": "Lưu",
  "site/src/words/labels.Label.needs_name: Give a name.": "Hãy nhập tên.",
  "site/src/words/labels.Label.needs_skill: Choose at least one treatment.": "Hãy chọn ít nhất một dịch vụ.",
  "site/src/words/labels.Label.house_rules: House rules": "Nội quy",
  "site/src/words/labels.Label.rest_length: Minutes of rest after each client": "Số phút nghỉ sau mỗi khách",
  "site/src/words/labels.Label.rest_hint: Treatments under way and bookings already made keep their old rest.": "Các suất đang làm và lịch hẹn đã đặt vẫn giữ giờ nghỉ cũ.",
  "site/src/words/labels.Label.request_is_turn: A request by name uses a turn": "Khách yêu cầu đích danh cũng tính lượt",
  "site/src/words/labels.Label.save_house_rules: Save house rules": "Lưu nội quy",
  "site/src/words/labels.Label.practice: Practice day": "Ngày tập thử",
  "site/src/words/labels.Label.practice_hint: These people are made up, so try anything.": "Những người này không có thật, bạn cứ thử thoải mái.",
  "site/src/words/labels.Label.skip_ahead: Skip {count} minutes": "Tua nhanh {count} phút",
  "site/src/words/labels.Label.restart_practice: Start it again": "Tập lại từ đầu",
  "site/src/words/labels.Label.use_own_team: Use your own team": "Dùng nhóm của bạn",
  "site/src/words/labels.Label.begin_question: Begin with your own team?": "Bắt đầu với nhóm của bạn?",
  "site/src/words/labels.Label.begin_detail: The practice team and its day are erased. Your board is kept in this browser only.": "Nhóm tập thử và ngày tập thử sẽ bị xóa. Bảng của bạn chỉ được lưu trong trình duyệt này.",
  "site/src/words/labels.Label.begin_accept: Begin": "Bắt đầu",
  "site/src/words/labels.Label.no_team_hint: Add each therapist, with the treatments that they give.": "Hãy thêm từng kỹ thuật viên, cùng các dịch vụ họ làm được.",
  "site/src/words/labels.Label.set_up_team: Set up the team": "Lập nhóm",
  "site/src/words/labels.Label.back_to_practice: Go back to practice": "Quay lại tập thử",
  "site/src/words/labels.Label.unreadable: The saved board couldn't be read, so this is a practice day. The saved text is kept in this browser.": "Không đọc được bảng đã lưu, nên đây là ngày tập thử. Dữ liệu đã lưu vẫn được giữ trong trình duyệt này.",
  "site/src/words/labels.Label.voice: Speak aloud": "Đọc thành tiếng",
  "site/src/words/labels.Label.next_hours: The next {count} hours": "{count} giờ tới",
  "site/src/words/phrases.Phrase.body: body massage": "xoa bóp toàn thân",
  "site/src/words/phrases.Phrase.foot: foot massage": "xoa bóp chân",
  "site/src/words/phrases.Phrase.shoulders: head and shoulders": "đầu vai gáy",
  "site/src/words/phrases.Phrase.acupressure: acupressure": "bấm huyệt",
  "site/src/words/phrases.Phrase.hot_stone: hot stones": "đá nóng",
  "site/src/words/phrases.Phrase.cupping: cupping": "giác hơi",
  "site/src/words/phrases.Phrase.minutes: {count, plural, one {# minute} other {# minutes}}": "{count} phút",
  "site/src/words/phrases.Phrase.ticket: client {number}": "khách số {number}",
  "site/src/words/phrases.Phrase.time_on_day: {time} on {day}": "{time} ngày {day}",
  "site/src/words/phrases.Phrase.takes: {name} takes {client}: {order}, until {time}.": "{name} nhận {client}: {order}, đến {time}.",
  "site/src/words/phrases.Phrase.together: Together: {turns}": "Cùng lúc: {turns}",
  "site/src/words/phrases.Phrase.passed_over: Passed over, keeping their place: {names}.": "Bỏ qua nhưng vẫn giữ chỗ: {names}.",
  "site/src/words/phrases.Phrase.request_keeps_place: Asked for by name, so no turn is used.": "Khách yêu cầu đích danh nên không tính lượt.",
  "site/src/words/phrases.Phrase.request_uses_turn: Asked for by name, which uses a turn.": "Khách yêu cầu đích danh, có tính lượt.",
  "site/src/words/phrases.Phrase.queued: {client} is waiting: {order}.": "{client} đang chờ: {order}.",
  "site/src/words/phrases.Phrase.queued_for: {client} is waiting for {name}: {order}.": "{client} đang chờ {name}: {order}.",
  "site/src/words/phrases.Phrase.queued_together: {clients} are waiting together.": "{clients} đang chờ cùng nhau.",
  "site/src/words/phrases.Phrase.split: {clients} are waiting separately.": "{clients} đang chờ riêng từng người.",
  "site/src/words/phrases.Phrase.client_left: {client} left the queue.": "{client} không chờ nữa.",
  "site/src/words/phrases.Phrase.came_back: {name} is available.": "{name} đang rảnh.",
  "site/src/words/phrases.Phrase.began_rest: {name} is resting until {time}.": "{name} nghỉ đến {time}.",
  "site/src/words/phrases.Phrase.went_away: {name} is away.": "{name} vắng mặt.",
  "site/src/words/phrases.Phrase.is_with_client: {name} is with a client until {time}.": "{name} đang có khách đến {time}.",
  "site/src/words/phrases.Phrase.adds: {name} adds {count} minutes: {order}, until {time}.": "{name} làm thêm {count} phút: {order}, đến {time}.",
  "site/src/words/phrases.Phrase.adds_for: {name} adds {count} minutes for {client}: {order}, until {time}.": "{name} làm thêm {count} phút cho {client}: {order}, đến {time}.",
  "site/src/words/phrases.Phrase.finished: {name} finished, {paid, plural, one {# paid minute} other {# paid minutes}}. Resting until {time}.": "{name} đã xong, {paid} phút công. Nghỉ đến {time}.",
  "site/src/words/phrases.Phrase.rest_ended: {name} has rested and is available.": "{name} đã nghỉ xong và đang rảnh.",
  "site/src/words/phrases.Phrase.booked: {name} is booked for {client} at {time}: {order}.": "{name} có hẹn với {client} lúc {time}: {order}.",
  "site/src/words/phrases.Phrase.booking_begun: {name} takes {client}, who booked: {order}, until {time}.": "{name} nhận khách hẹn {client}: {order}, đến {time}.",
  "site/src/words/phrases.Phrase.booking_canceled: {name}'s booking for {client} at {time} is canceled.": "Đã hủy hẹn của {name} với {client} lúc {time}.",
  "site/src/words/phrases.Phrase.booking_missed: The booking for {client} at {time} was never begun. {name} is no longer held.": "Suất hẹn của {client} lúc {time} đã không diễn ra. {name} không phải chờ nữa.",
  "site/src/words/phrases.Phrase.joined: {name} joined the team, last in line, and is away for now.": "{name} đã vào nhóm, ở cuối hàng, và tạm thời vắng mặt.",
  "site/src/words/phrases.Phrase.revised: {name}'s details are saved.": "Đã lưu thông tin của {name}.",
  "site/src/words/phrases.Phrase.left_team: {name} has left the team.": "{name} đã rời nhóm.",
  "site/src/words/phrases.Phrase.put_in_line: {name} was moved by hand to place {place} in line.": "{name} được xếp tay vào thứ {place} trong hàng.",
  "site/src/words/phrases.Phrase.house_counts_requests: House rules: {rest} minutes of rest, and a request by name uses a turn.": "Nội quy: nghỉ {rest} phút, và khách yêu cầu đích danh có tính lượt.",
  "site/src/words/phrases.Phrase.house_spares_requests: House rules: {rest} minutes of rest, and a request by name uses no turn.": "Nội quy: nghỉ {rest} phút, và khách yêu cầu đích danh không tính lượt.",
  "site/src/words/phrases.Phrase.was_not_asked_for: {name} wasn't the one asked for.": "{name} không phải người khách yêu cầu.",
  "site/src/words/phrases.Phrase.lacks_skill: {name} doesn't give that treatment.": "{name} không làm dịch vụ đó.",
  "site/src/words/phrases.Phrase.was_away: {name} was away.": "{name} lúc đó vắng mặt.",
  "site/src/words/phrases.Phrase.was_with_client: {name} was with a client.": "{name} lúc đó đang có khách.",
  "site/src/words/phrases.Phrase.was_resting: {name} was resting until {time}.": "{name} lúc đó đang nghỉ đến {time}.",
  "site/src/words/phrases.Phrase.was_booked: {name} couldn't finish and rest before a booking at {time}.": "{name} không kịp làm xong và nghỉ trước lịch hẹn lúc {time}.",
  "site/src/words/phrases.Phrase.was_kept: {name} was kept for a party at {time}.": "{name} lúc đó được giữ cho một nhóm khách lúc {time}.",
  "site/src/words/phrases.Phrase.must_finish: {name} is with a client. Finish first, with key 3.": "{name} đang có khách. Hãy báo xong trước, bằng phím 3.",
  "site/src/words/phrases.Phrase.must_rest: {name} has to rest until {time}.": "{name} phải nghỉ đến {time}.",
  "site/src/words/phrases.Phrase.clashes: {name} has a booking at {time}, and needs a rest between clients.": "{name} có hẹn lúc {time}, và cần nghỉ giữa hai khách.",
  "site/src/words/phrases.Phrase.is_kept: {name} is kept for a party at {time}, and needs a rest between clients.": "{name} được giữ cho một nhóm khách lúc {time}, và cần nghỉ giữa hai khách.",
  "site/src/words/phrases.Phrase.already_there: {name}'s card is already there.": "Thẻ của {name} đã ở đó rồi.",
  "site/src/words/phrases.Phrase.has_no_client: {name} has no client.": "{name} không có khách.",
  "site/src/words/phrases.Phrase.has_worked: {name} has worked {worked} of {sold} minutes.": "{name} đã làm {worked} trong {sold} phút.",
  "site/src/words/phrases.Phrase.not_under_way: That treatment is no longer under way, so nothing was changed.": "Suất đó không còn đang làm nữa, nên không có gì thay đổi.",
  "site/src/words/phrases.Phrase.length_changed: That treatment's length was changed in another tab, so it's still under way. Finish it again.": "Thời lượng của suất đó đã được đổi ở một tab khác, nên suất vẫn chưa kết thúc. Hãy báo xong lại.",
  "site/src/words/phrases.Phrase.too_long: A treatment can't be longer than {most} minutes.": "Một suất không được dài quá {most} phút.",
  "site/src/words/phrases.Phrase.no_booking_due: {name} has no booking due.": "{name} chưa đến giờ hẹn nào.",
  "site/src/words/phrases.Phrase.in_the_past: That time has already passed.": "Giờ đó đã qua rồi.",
  "site/src/words/phrases.Phrase.too_far_ahead: That's over a year away. Check the date.": "Ngày đó còn hơn một năm nữa. Hãy xem lại.",
  "site/src/words/phrases.Phrase.busy: {name} won't be free and rested until {time}.": "Đến {time} {name} mới xong việc và nghỉ đủ.",
  "site/src/words/phrases.Phrase.nobody_can_start: No waiting client can start yet.": "Chưa có khách chờ nào bắt đầu được.",
  "site/src/words/phrases.Phrase.not_offered: Nobody on the team gives that treatment.": "Trong nhóm không ai làm dịch vụ đó.",
  "site/src/words/phrases.Phrase.not_together: The team can't take these clients together.": "Nhóm không thể nhận những khách này cùng lúc.",
  "site/src/words/phrases.Phrase.name_taken: Someone on the team has that name. Add something to tell them apart.": "Trong nhóm đã có người tên đó. Hãy thêm chữ để phân biệt.",
  "site/src/words/phrases.Phrase.details_changed: {name}'s details were changed in another tab. Close this form and open it again.": "Thông tin của {name} đã được thay đổi ở một tab khác. Hãy đóng biểu mẫu này rồi mở lại.",
  "site/src/words/phrases.Phrase.needed_for_booking: {name} is needed for a booking at {time}. Cancel that first.": "{name} còn lịch hẹn lúc {time}. Hãy hủy hẹn đó trước.",
  "site/src/words/phrases.Phrase.is_asked_for: A waiting client has asked for {name}.": "Có khách đang chờ đã yêu cầu {name}.",
  "site/src/words/phrases.Phrase.only_giver: A waiting client needs a treatment that only {name} gives.": "Có khách đang chờ dịch vụ mà chỉ {name} làm được.",
  "site/src/words/phrases.Phrase.needed_by_party: A waiting party needs {name}.": "Có nhóm khách đang chờ cần {name}.",
  "site/src/words/phrases.Phrase.gone: That's no longer on the board.": "Mục đó không còn trên bảng.",
  "site/src/words/phrases.Phrase.booking_due: {name}'s booking for {client} is due.": "Đã đến giờ hẹn của {name} với {client}.",
  "site/src/words/phrases.Phrase.changed_elsewhere: The board was changed in another tab.": "Bảng vừa được thay đổi ở một tab khác.",
  "site/src/words/phrases.Phrase.can_start_now: {name} can start now.": "{name} nhận được ngay.",
  "site/src/words/phrases.Phrase.no_estimate: Nobody who is here can take them.": "Những người có mặt không ai nhận được.",
  "site/src/words/phrases.Phrase.ready: {client} can start with {name}. Press S.": "{name} có thể nhận {client}. Nhấn S.",
  "site/src/words/phrases.Phrase.no_team: There's nobody on the team yet.": "Nhóm chưa có ai.",
  "site/src/words/phrases.Phrase.none_can_take: Nobody can take a walk-in now.": "Lúc này không ai nhận được khách không hẹn trước.",
  "site/src/words/phrases.Phrase.none_available: Nobody is available.": "Không có ai rảnh.",
  "site/src/words/phrases.Phrase.the_line: The line: {names}.": "Thứ tự: {names}.",
  "site/src/words/phrases.Phrase.name_booked: {name}, booked at {time}": "{name}, có hẹn lúc {time}",
  "site/src/words/phrases.Phrase.name_kept: {name}, kept for a party at {time}": "{name}, được giữ cho một nhóm khách lúc {time}",
  "site/src/words/phrases.Phrase.name_with_client: {name}, with a client": "{name}, đang có khách",
  "site/src/words/phrases.Phrase.name_resting: {name}, resting": "{name}, đang nghỉ",
  "site/src/words/phrases.Phrase.name_away: {name}, away": "{name}, vắng mặt",
  "site/src/words/phrases.Phrase.no_turns_yet: No walk-in has been taken yet.": "Chưa nhận khách nào theo lượt.",
  "site/src/words/phrases.Phrase.took: At {time}, {name} took {client}: {order}.": "Lúc {time}, {name} nhận {client}: {order}.",
  "site/src/words/phrases.Phrase.nobody_skipped: Nobody was passed over.": "Không ai bị bỏ qua.",
  "site/src/words/phrases.Phrase.each_kept_place: Nobody lost their place.": "Không ai bị mất chỗ.",
  "site/src/words/phrases.Phrase.kept_place: {name} kept their place.": "{name} vẫn giữ chỗ.",
  "site/src/words/phrases.Phrase.never_skipped: The diary has no turn in which {name} was passed over.": "Nhật ký không có lượt nào {name} bị bỏ qua.",
  "site/src/words/phrases.Phrase.choose_a_card: Go to a card first, with C.": "Hãy đến một thẻ trước, bằng phím C.",
  "site/src/words/phrases.Phrase.no_wait_for: No wait for {treatments}.": "Có ngay: {treatments}.",
  "site/src/words/phrases.Phrase.wait_for: {treatment}, about {count, plural, one {# minute} other {# minutes}}.": "{treatment}, khoảng {count} phút.",
  "site/src/words/phrases.Phrase.nobody_for: {treatment}, nobody here.": "{treatment}, không có ai.",
  "site/src/words/phrases.Phrase.nothing_paid: No minutes have been paid today.": "Hôm nay chưa có phút công nào.",
  "site/src/words/phrases.Phrase.paid_today: Paid minutes today: {each}. In all, {total}.": "Phút công hôm nay: {each}. Tổng cộng {total}.",
  "site/src/words/phrases.Phrase.delayed: The booking for {client} at {booked} has to wait until {time}.": "Suất hẹn của {client} lúc {booked} phải chờ đến {time}.",
  "site/src/words/phrases.Phrase.undone: Undone: {what}": "Đã hoàn tác: {what}",
  "site/src/words/phrases.Phrase.redone: Done again: {what}": "Đã làm lại: {what}",
  "site/src/words/phrases.Phrase.now: Now {what}": "Bây giờ {what}",
  "site/src/words/phrases.Phrase.nothing_to_undo: There's nothing to undo.": "Không có gì để hoàn tác.",
  "site/src/words/phrases.Phrase.nothing_to_redo: There's nothing to redo.": "Không có gì để làm lại.",
  "site/src/words/phrases.Phrase.too_late_to_undo: It's too late to undo that.": "Đã quá muộn để hoàn tác việc đó.",
  "site/src/words/phrases.Phrase.too_late_to_redo: It's too late to redo that.": "Đã quá muộn để làm lại việc đó.",
  "site/src/words/phrases.Phrase.practice_begun: A new practice day has begun.": "Đã bắt đầu một ngày tập thử mới.",
  "site/src/words/phrases.Phrase.practice_ended: The board is empty. Add your therapists, and then move their cards to Available.": "Bảng đang trống. Hãy thêm kỹ thuật viên, rồi chuyển thẻ của họ sang cột Đang rảnh.",
  "site/src/words/phrases.Phrase.board_is_real: This board is in real use, so it wasn't replaced.": "Bảng này đang được dùng thật, nên không bị thay thế.",
  "site/src/words/phrases.Phrase.time_is: It's {time}.": "Bây giờ là {time}.",
  "site/src/words/phrases.Phrase.voice_on: Speaking aloud is on.": "Đã bật đọc thành tiếng.",
  "site/src/words/phrases.Phrase.voice_off: Speaking aloud is off.": "Đã tắt đọc thành tiếng.",
  "site/src/words/phrases.Phrase.after_those_ahead: {name} can take them as soon as the clients ahead have started.": "{name} sẽ nhận ngay khi các khách đến trước đã bắt đầu.",
  "document: Fair Turns for Therapists": "Lượt Công Bằng cho kỹ thuật viên",
  "text: This page changed before you could answer “{text}”": "Trang đã thay đổi trước khi bạn kịp trả lời “{text}”",
  "text: Your changes couldn't be saved on this device.": "Không lưu được thay đổi của bạn trên thiết bị này.",
  "text: A change wasn't kept, because its item has been closed, replaced or removed.": "Một thay đổi không được giữ, vì mục đó đã bị đóng, thay thế hoặc xóa.",
  "text: Dismiss": "Đóng",
  "text: Enter the year in full.": "Hãy nhập đủ số năm.",
  "text: This isn't valid.": "Giá trị này không hợp lệ.",
  "text: That could be two numbers. Write {whole} or {decimal}.": "Số đó có thể hiểu theo hai cách. Hãy viết {whole} hoặc {decimal}.",
  "text: You typed {typed}, which this field would take for {value}.": "Bạn đã gõ {typed}, ô này sẽ hiểu là {value}.",
  "text: This page has changed, and your text may not have been saved. You had typed: “{text}”": "Trang đã thay đổi, và nội dung của bạn có thể chưa được lưu. Bạn đã gõ: “{text}”",
  "text: Something went wrong.": "Đã xảy ra lỗi.",
  "text: Suggestions": "Gợi ý",
  "text: No matches": "Không có kết quả",
  "text: Cancel": "Hủy",
  "text: OK": "Đồng ý",
  "text: Commands": "Các lệnh",
  "text: Search commands": "Tìm lệnh",
  "text: then": "rồi",
  "text: This page did not load fully.": "Trang chưa tải xong.",
  "text: This browser is too old for this page, so parts of it may not work.": "Trình duyệt này quá cũ, nên một số phần của trang có thể không hoạt động.",
  "text: Reload": "Tải lại",
  "text: (what you haven't saved will be lost)": "(những gì chưa lưu sẽ bị mất)"
}
