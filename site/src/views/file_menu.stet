// Starting afresh, and moving a tree to or from a file.
import browser
import icons { Icon }
import json
import uploads
import widgets/dialog
import widgets/menus
import widgets/toasts
import ../plan { Plan }
import ../plan_file
import ../state
import ../tree { Tree }
import ./paste_dialog

// Asks first if there's work to lose, since Undo doesn't outlast a reload.
action replace_with(replacement: Plan) {
  skip if running

  has_work = not state.members.is_empty() and not state.is_example
  if has_work {
    detail = "This browser keeps one tree at a time. To keep this one too, save it to a file first."
    is_sure = await dialog.confirm(
      "Replace this tree?",
      detail: detail,
      accept: "Replace",
      is_destructive: true,
    )
    if not is_sure { return }
  }

  state.load(replacement)
}

action open_file(file: File) {
  queue if running

  text = (await Files.read_text(file)) else ""
  opened = plan_file.read(text) catch fault {
    toasts.show("{plan_file.explain(fault)}, so nothing has changed.", kind: :error)
    return
  }

  replace_with(opened)
}

fn save_file() {
  Files.download(File([json.encode(state.current)], "phone-tree.json"))
}

pub view FileMenu() {
  <menus.Popover popup_label="File">
    view label() { <Icon name={icons.folder_open}/> "File" }
    <div class="stack file-menu">
      <button
        class="ghost"
        on.click={
          menus.close_popover()
          start_afresh()
        }
      >
        <Icon name={icons.sprout}/>"Start a new tree"
      </button>
      <button
        class="ghost"
        on.click={
          menus.close_popover()
          paste_dialog.open()
        }
      >
        <Icon name={icons.clipboard_paste}/>"Paste a list"
      </button>
      <button
        class="ghost"
        on.click={
          menus.close_popover()
          save_file()
        }
      >
        <Icon name={icons.download}/>"Save to a file"
      </button>
      <uploads.FileButton
        class="ghost"
        accept=".json"
        multiple={false}
        on.files={
          menus.close_popover()
          for file in value { open_file(file) }
        }
      >
        <Icon name={icons.upload}/>"Open a file"
      </uploads.FileButton>
    </div>
  </menus.Popover>
}

pub fn start_afresh() { replace_with(Plan { tree: Tree.empty() }) }
