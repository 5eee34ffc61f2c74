// An investigation's record: who did what, and when. Entries are only ever added.
import fields
import server/backend { Tx, User }
import server/private_rows { Private }
import ./access
import ./account
import ./brief
import ./rows { Entry, Topic }
import ./state { State }

pub fn add(edit db: State, edit tx: Tx, investigation_id: Str, topic: Topic, text: Str) {
  entry = Entry { at: tx.now, author: tx.user_id, topic, text }
  db.record.insert((investigation_id, tx.new_id()), Private(investigation_id, entry))
}

pub data Line { key number: Int, at: Moment, author: Text, topic: Topic, text: Text }

pub Line is fields.Fields

// The oldest entry comes first.
export query lines(user: User, db: State, id: Text) -> List<Line> {
  claim succeeds == brief.may_see(db, id, user)

  var found = List<Line>()
  for index, entry in access.viewer(db, user, id).record(db) {
    author = account.name_of(db, entry.author)
    found.push(Line {
      number: index + 1,
      at: entry.at,
      author,
      topic: entry.topic,
      text: entry.text,
    })
  }

  found
}
