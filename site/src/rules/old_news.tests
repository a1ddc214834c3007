import ./helpers { at, minh }
import ./practice { practice_day }
import ./turns { HouseRules }

test "the end of a second rest is news, even five minutes after the first" {
  var day = practice_day(at(9, 0)), old_news = OldNews()
  _ = day.apply(:set_house_rules(HouseRules { rest: 5 }), at(9, 0))
  _ = day.tick(at(9, 5))
  _ = day.apply(:move_card(minh, :take_break), at(9, 5))
  old_news.note(day.diary, at(9, 10))
  expect old_news.replay(edit day, at(9, 10)).flat_map(it => it.moved_cards()) == [minh]
}
