// The buttons that export the coded diaries.
import browser
import icons { Icon }
import ../coding/codebook { unknown_code }
import ../diary { Coded }
import ../exports { Sheet, Survey }
import ../state

pub view Downloads(coded: [Coded]) {
  fn download(sheet: Sheet) {
    survey = Survey {
      diaries: state.diaries,
      coded,
      codebook: state.codebook,
      day_start: state.settings.day_start(),
    }

    Files.download(File([survey.write(sheet)], "diary-{sheet.name}.csv"))
  }

  <section class="panel">
    <h2>"Export as CSV"</h2>
    <div class="sheets">
      for sheet in Sheet.all {
        <button class="plain sheet" aria-label="Download {sheet.title}" on.click={download(sheet)}>
          <strong><Icon name={icons.download}/>{sheet.title}</strong>
          <small>{sheet.detail}</small>
        </button>
      }
    </div>
    <small class="muted">
      "An unknown slot has the code {unknown_code}. Several secondary codes are joined by |, in order of priority."
    </small>
  </section>
}
