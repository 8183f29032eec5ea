// Imports a spreadsheet of people, such as a trade show's badges. src/sheets reads the file,
// src/import_plans decides what each row does, and src/import_tables has the statements.
import json { Json }
import settings
import server/db { Tx }
import server/http
import server/verbs { Verbs }
import ./access { Member }
import ./details { Home, Origin }
import ./import_plans { Outcome, Plan }
import ./import_tables
import ./sheets { Badge, Column }
import ./values { Source, Trust }

pub fn add_routes(edit router: http.Router<access.Bearer>) {
  router.with(http.Options { max_body: sheets.max_bytes, cpu: 10s, memory: 1 << 30 }, group => {
    group.change_after("POST /imports", read_upload, import_file)
  })
}

pub data Query {
  source: Source,
  collected_at: Moment,
  trust: Trust?,
  ignore: List<Text> = [],
  preview: Bool?,
}

// A blank `preview` is refused, or it would save the file.
pub Query is http.Query { null_is_none = false }

data Upload { badges: List<Badge>, origin: Origin, is_preview: Bool }

// This runs before the transaction, so it isn't done again after a conflict.
fn read_upload(
  _: Member,
  take _: http.CallKey,
  request: http.Request,
  query: Query,
  file: http.Body,
) -> Upload {
  home = settings.Given<Home>.get()
  Upload {
    origin: Origin.of(query.source, query.trust, query.collected_at, Clock.now()),
    badges: request.compute(() => sheets.badges(file.bytes, query.ignore, home)),
    is_preview: query.preview == true,
  }
}

data Counts { added: Int, updated: Int, unchanged: Int, ambiguous: Int, too_little: Int }
data Reported { row: Int, outcome: Outcome, contact_ids: List<Int>, dropped: List<Column> }
data Report is Json { counts: Counts, rows: List<Reported> }

fn import_file(member: Member, edit tx: Tx, upload: Upload) -> Report {
  claim if upload.is_preview { import_tables.save never called }

  var plan = Plan(import_tables.known(edit tx, member, upload.badges, upload.origin))
  placed = upload.badges.map(badge => plan.place(badge))
  new_ids: List<Int>? = if upload.is_preview {
    none
  } else {
    import_tables.save(edit tx, member, plan, upload.origin)
  }

  var rows = List<Reported>()
  for at, badge in upload.badges {
    ids = placed[at].people.filter_map(person => match person {
      :stored(id) => some(id)
      :new(place) => new_ids.map(all => all[place])
    })

    outcome = placed[at].outcome
    rows.push(Reported {
      row: badge.row,
      outcome,
      contact_ids: ids.sorted(),
      dropped: badge.dropped,
    })
  }

  Report { counts: count_outcomes(rows), rows }
}

fn count_outcomes(rows: [Reported]) -> Counts {
  Counts {
    added: rows.count(row => row.outcome == :added),
    updated: rows.count(row => row.outcome == :updated),
    unchanged: rows.count(row => row.outcome == :unchanged),
    ambiguous: rows.count(row => row.outcome == :ambiguous),
    too_little: rows.count(row => row.outcome == :too_little),
  }
}
