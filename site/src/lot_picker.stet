// The dialog in which a clerk matches a complaint to a lot.
import calls
import text_search
import widgets/combobox { Option }
import ../../share/catalog { Heading }
import ../../share/lot_place { have_same_day_and_number, number_key }
import ../../src/case_file { CaseFile }
import ../../src/casework
import ../../src/lots { ListedLot }
import ./form_dialog { FormButtons, FormDialog }
import ./lot_forms { NewLotDialog }
import ./texts { lot_text }

const most_options = 50
const most_words_in_number = 5  // It has at most ten characters.

pub view LotPicker(file: CaseFile, on.close) {
  live on_file = Server.lots.list()
  live decision = calls.deciding_on(file.docket)
  live named = file.statement.lot
  var search = ""
  var is_adding = false
  live found = lots_matching(@on_file else [], @search)

  fn choose(lot_id: Text) {
    await Server.casework.match_lot(@decision.seen, lot_id)
    await on.close()
  }

  if @is_adding {
    <NewLotDialog
      heading={@named}
      on.add={
        @is_adding = false
        await choose(value)
      }
      on.close={on.close()}
    />
  } else {
    <FormDialog title="Choose the lot" on.close={on.close()}>
      // allow(unchecked-edit): the field only suggests a lot, and the docket catches a colleague's match.
      <form on.submit={await choose(form)}>
        <p>"The buyer named " <strong>{lot_text(@named)}</strong> "."</p>
        if @on_file is some(listed) {
          <div class="lot-search">
            <label>
              "Lot on file"
              <combobox.SearchableSelect
                name="lot_id"
                placeholder="Search by title, number or sale"
                options={options_of(@found)}
                initial={likely_lot(listed, file.lot)}
                on.search={@search = value}
                required
              />
            </label>
            if @found.size > most_options {
              <small class="cut-short" role="status">
                "{@found.size - most_options} more not listed. Narrow the search."
              </small>
            }
          </div>
        }
        <p>
          <button type="button" class="link" on.click={@is_adding = true}>
            "It isn't on file: copy it from the catalog"
          </button>
        </p>
        if file.bid is not none or file.docket.price is not none {
          <p class="alert warning">"Choosing another lot clears the bid and the price."</p>
        }
        <FormButtons accept="Match this lot" on.close={on.close()}/>
      </form>
    </FormDialog>
  }
}

fn option_of(lot: ListedLot) -> Option { Option { value: lot.id, label: lot_text(lot.heading) } }

fn options_of(found: [ListedLot]) -> List<Option> {
  found[..min(found.size, most_options)].map(lot => option_of(lot))
}

// Gives those whose number was typed first, and otherwise the newest.
fn lots_matching(listed: [ListedLot], search: Str) -> List<ListedLot> {
  var found = listed.reversed()
  for word in search.split(' ') {
    number = number_key(word)
    found.retain(lot => {
      text_search.contains(lot_text(lot.heading), word) or number_key(lot.heading.number) == number
    })
  }

  typed = numbers_in(search)
  found.sorted_by(lot => not typed.has(number_key(lot.heading.number)))
}

// A number may take several words, as "14 A" does, and has a colon after it in a lot's label.
fn numbers_in(search: Str) -> Set<Text> {
  words = search.split(' ').list()
  var numbers = Set<Text>()
  for start in 0..words.size {
    for end in start..min(start + most_words_in_number, words.size) {
      run = words[start..end + 1].join("")
      numbers.add(number_key(run.strip_suffix(":") else run))
    }
  }

  numbers
}

fn likely_lot(listed: [ListedLot], named: Heading) -> Option? {
  [only] = listed.filter(lot => have_same_day_and_number(named, lot.heading)) else return none
  option_of(only)
}
