// The diary, from which the weekly reports and the bugs' stories are told.
part of game

fn Game.record(edit self, take event: Event) { @diary.push(Entry { week: @week, event }) }

fn Game.hear(edit self, heard: [News]) {
  claim (old @diary).is_prefix_of(@diary) and heard_in(@diary[old @diary.size..]) == heard

  @diary += heard.map(news => Entry { week: @week, event: :heard(news) })
}

// Returns the events of the week that has just been worked.
pub fn Game.news(self) -> List<Event> {
  @diary.filter(entry => entry.week == @week).map(entry => entry.event)
}
