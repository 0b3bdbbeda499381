// Who may see and do what. Queries and mutations get their rows from these functions, and don't
// test the user themselves.
import server/backend { User }
import ./line { Line }
import ./state { State }

// Everyone who is signed in may see every line. They come in order of their beach and their name.
pub fn lines(db: State, _user: User) -> List<(Text, Line)> {
  db.lines.all_by(it => it.name).map(row => (row.key(), row.value()))
}
