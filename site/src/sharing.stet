// Links to a design, and the download of its trace.
import browser
import router
import widgets/toasts
import ./opening
import ./portable
import ./saving
import ./workbench

pub action copy_link() {
  skip if running

  link = "{window.origin}{window.location.pathname}#{portable.to_fragment(workbench.current)}"
  if await Clipboard.write(link) {
    toasts.show("Copied a link to this design.", kind: :success)
  } else {
    toasts.show("This browser wouldn't copy the link.", kind: :error)
  }
}

pub fn download_trace() {
  csv = portable.to_csv(workbench.seats, workbench.runs, workbench.names)
  Files.download(File([csv], "speed-trace.csv"))
}

task open_link {
  restart on router.fragment()

  if router.fragment().is_empty() { return }
  if portable.from_fragment(router.fragment()) is some(shared) {
    replaced = copy workbench.current
    opening.open(shared)
    if shared != replaced and saving.is_kept(replaced) {
      toasts.show("Opened the link's design. Yours is under Earlier designs.")
    }
  } else {
    toasts.show("That link is damaged or cut short, so it wasn't opened.", kind: :error)
  }

  // Otherwise a reload would open the link again, over any changes.
  router.replace("?")
}
