// The ways to take a document off the page.
import icons { Icon }
import ../output/documents { plain_text }
import ../output/rtf { Paragraph, rtf }
import ./copying { copy_text }

// `what` is as in "heading". Printing takes whatever is on the screen, which has to be the same.
pub view OutputButtons(what: Str, paragraphs: List<Paragraph>, file_name: Str) {
  <button
    class="ghost"
    aria-label="Copy the {what}"
    on.click={
      await copy_text(plain_text(paragraphs), "the {what}", "Download it for Word instead.")
    }
  >
    <Icon name={icons.clipboard}/>"Copy"
  </button>
  <button
    class="ghost"
    aria-label="Download the {what} for Word"
    on.click={Files.download(Files.from_bytes(file_name, "application/rtf", rtf(paragraphs)))}
  >
    <Icon name={icons.download}/>"Word"
  </button>
  <button class="ghost" aria-label="Print the {what}" on.click={Window.print()}>
    <Icon name={icons.printer}/>"Print"
  </button>
}
