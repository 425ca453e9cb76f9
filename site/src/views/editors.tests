import test_tabs { css, open_tab }

with test_tabs

test "a slot's dialog that another tab closed stays closed when that tab undoes the deletion" {
  (editor, other) = (open_tab("/"), open_tab("/"))
  for target in ["Search", "Hold Back: empty"] { editor.click(target) }
  expect editor.count(css("dialog")) == 1
  for target in ["Search", "Edit this mode", "Delete", "Undo"] { other.click(target) }
  expect editor.count(css("dialog")) == 0
}
