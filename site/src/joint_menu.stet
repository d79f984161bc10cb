// The menu of saved joints, and of ways to start another.
import icons { Icon }
import widgets/dialog
import widgets/menus { Menu, MenuItem, RadioItem }
import ./desk
import ./files
import ./rules/examples { blank_joint, chord_splice, truss_node }

// Undo can't bring a deleted joint back.
action ask_to_delete() {
  skip if running

  id = desk.folder.id
  question = "Delete joint {desk.joint.mark}?"
  detail = "Its releases go with it, and this can't be undone."
  if await dialog.confirm(question, detail: detail, accept: "Delete", is_destructive: true) {
    desk.delete_joint(id)
  }
}

pub view JointMenu() {
  <Menu aria-label="Joints" class="joint-menu">
    view label() {
      <b>{desk.joint.mark}</b>
      <span class="muted">{desk.joint.title}</span>
      <Icon name={icons.chevron_down}/>
    }
    for folder in desk.folders {
      <RadioItem checked={folder.id == desk.folder.id} on.click={desk.open(folder.id)}>
        "Joint {folder.joint.mark}"
      </RadioItem>
    }
    <hr/>
    <MenuItem on.click={desk.add_joint(blank_joint(desk.free_mark("J")))}>"New joint"</MenuItem>
    <MenuItem on.click={desk.add_copy()}>"Copy this joint"</MenuItem>
    <MenuItem on.click={desk.add_joint(truss_node(desk.free_mark("N")))}>
      "Example: truss node"
    </MenuItem>
    <MenuItem on.click={desk.add_joint(chord_splice(desk.free_mark("S")))}>
      "Example: chord splice"
    </MenuItem>
    <hr/>
    <MenuItem on.click={files.save_joint()}>"Save this joint as a file"</MenuItem>
    <MenuItem on.click={ask_to_delete()}>"Delete this joint…"</MenuItem>
  </Menu>
}
