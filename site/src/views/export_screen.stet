// The merged tables to take away, beside what they change in the live ones.
import browser
import icons { Icon }
import extra/code_view
import extra/diff_view
import ../formats/exported { Exported }
import ../formats/notation { Notation }
import ../formats/patch { ended }
import ../formats/report
import ../formats/wording
import ../session

pub view ExportScreen() {
  var chosen = Notation.used_in(session.sources.live)
  live file_name = "merged-tables.{@chosen.extension}"
  live merged = Exported(session.sources, session.current, @chosen)
  live summary = report.write(session.current)

  <div class="stack">
    <header class="screen-header">
      <hgroup>
        <h2>"Export the merged tables"</h2>
        <p>
          "These are the live tables with only the accepted edits: {wording.tally(session.current.verdicts)}."
        </p>
      </hgroup>
      <div class="segmented" role="group" aria-label="Format">
        for option in Notation.all {
          <button aria-pressed={option == @chosen} on.click={@chosen = option}>
            {option.label}
          </button>
        }
      </div>
      <button on.click={Files.download(File([@summary], "review.md"))}>"Download summary"</button>
      <button class="primary" on.click={Files.download(File([@merged.text], @file_name))}>
        <Icon name={icons.download}/>"Download tables"
      </button>
    </header>
    if @merged.leaves_out_comments {
      <p class="alert warning">"This export leaves out the comments in the pasted text."</p>
    }
    <div class="pair">
      <code_view.Code text={@merged.text} title={@file_name}/>
      <code_view.Code text={@summary} title="review.md" line_numbers={false} wrap={true}/>
    </div>
    <section class="panel">
      <h3>"From live to merged"</h3>
      if session.current.verdicts.has(:accepted) {
        // A last line isn't changed by having another put after it.
        <diff_view.Diff
          path={@file_name}
          before={ended(@merged.before)}
          after={ended(@merged.text)}
        />
      } else {
        <p class="muted">"No edit has been accepted yet, so these are still the live tables."</p>
      }
    </section>
  </div>
}
