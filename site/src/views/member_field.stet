// A field for choosing a member by typing their name. It can also add someone who's new.
import text_search
import unicode
import widgets/combobox
import ../rules/record { Member }
import ../state

type Choice = member(Text) | newcomer(Text)

pub view MemberField(edit name: Text) {
  fn pick(choice: Choice) {
    match choice {
      :member(chosen) => @name = chosen
      :newcomer(chosen) => {
        state.change("{chosen} was added.", it => _ =
            it.record.add_member(Member { name: chosen })) catch refusal {
          return state.report(refusal)
        }

        @name = chosen
      }
    }
  }

  <label>
    "Member"
    <combobox.Combobox
      id="member"
      placeholder="Type a name"
      mode={:auto_highlight}
      text={@name}
      options={choices(@name)}
      on.input={@name = value}
      on.pick={pick(value)}
    >
      view row(choice) {
        match choice {
          :member(known) => "{known}"
          :newcomer(typed) => <em>"Add “{typed}” as a new member"</em>
        }
      }
    </combobox.Combobox>
  </label>
}

// A name that's typed in full comes first, so that Enter doesn't swap it for a longer one.
fn choices(typed: Str) -> List<Choice> {
  (record, name) = (state.record, unicode.trim(typed))
  exact = record.member_named(name)
  var matches = record.members_by_name()
    .filter(id => exact == id or text_search.contains(record.name_of(id), name))
  matches.sort_by(id => exact != id)

  var found = matches.map(id => Choice.member(record.name_of(id)))
  if exact is none and not name.is_empty() { found.push(:newcomer(name)) }
  found
}
