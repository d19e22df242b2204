// The two versions, to paste, type or open.
import icons { Icon }
import uploads
import extra/code_view { Mark }
import widgets/toasts
import ../drafts
import ../formats/notation { Notation, Reading, Sources }
import ../sample
import ../session
import ./format_guide { FormatGuide }

pub view PasteScreen() {
  var typed = drafts.typed

  // A field can only edit a var of its own file, so the drafts follow this one.
  task keep {
    restart on @typed

    drafts.set(@typed)
  }

  action replace_both(next: Sources) {
    skip if running

    if await drafts.may_discard([@typed.live, @typed.proposed]) { @typed = next }
  }

  <div class="stack">
    <header class="screen-header">
      <hgroup>
        <h2>"Paste both versions"</h2>
        <p>"They can be text or JSON, and they never leave this browser."</p>
      </hgroup>
      <button class="ghost" on.click={replace_both(Sources { live: "", proposed: "" })}>
        "Clear both"
      </button>
      <button class="ghost" on.click={replace_both(sample.sources)}>"Use the sample"</button>
      <button
        class="ghost"
        disabled={not drafts.is_changed}
        on.click={replace_both(session.sources)}
      >
        "Revert"
      </button>
      <button class="primary" disabled={not drafts.can_compare} on.click={drafts.compare()}>
        "Compare"<Icon name={icons.arrow_right}/>
      </button>
    </header>
    <div class="pair">
      <Source label="Live tables" text={edit @typed.live} reading={drafts.live_reading}/>
      <Source
        label="Proposed tables"
        text={edit @typed.proposed}
        reading={drafts.proposed_reading}
      />
    </div>
    <FormatGuide/>
  </div>
}

view Source(label: Str, edit text: Text, reading: Reading) {
  action open(files: List<File>) {
    restart if running

    file = files.first() else return

    // Reading it as text would drop a byte order mark, which an export has to keep.
    bytes = await Files.read_bytes(file)
    if copy bytes?.utf8() is some(contents) {
      if await drafts.may_discard([@text]) { @text = contents }
    } else {
      toasts.show("That file couldn't be read as UTF-8 text.", kind: :error)
    }
  }

  <uploads.DropZone class="panel source" on.files={open(value)}>
    <div class="row">
      <h3>{label}</h3>
      <uploads.FileButton class="ghost small end" multiple={false} on.files={open(value)}>
        <Icon name={icons.folder_open}/>"Open a file"
      </uploads.FileButton>
    </div>
    <Status is_blank={@text.is_blank()} reading={reading}/>
    <code_view.CodeField
      aria-label={label}
      language={Notation.used_in(@text).extension}
      marks={marks(@text, reading)}
      value={edit @text}
    />
  </uploads.DropZone>
}

view Status(is_blank: Bool, reading: Reading) {
  <p
    role="status"
    class="reading"
    class.valid={reading is :valid(_)}
    class.invalid={reading is :invalid(_) and not is_blank}
  >
    match reading {
      :valid(found) => {
        chests = found.chests().size
        others = found.tables.size - chests
        "{chests.with_noun("chest", "chests")} and {others.with_noun("table", "tables")}, with no loops"
      }
      :invalid(_) if is_blank => "Paste the tables below, or drop a file here."
      :invalid(problem) => "{problem.text()}"
    }
  </p>
}

fn marks(text: Str, reading: Reading) -> List<Mark> {
  :invalid(problem) = reading else return []
  line = problem.line else return []
  [Mark { line: Size(line), start: 0, end: text.lines().get(line - 1)?.size else 0 }]
}
