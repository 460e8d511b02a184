// Drops the direction characters from a name that's being edited. A form does so as it opens, for
// those that were saved, and again after each keystroke.
//
// A draft's type can't be a parameter in Stet, so each type of name needs a line here.
import editing { Draft, enter }
import ../../share/features { DesignName }
import ../../share/names
import ../../src/state { UserName }

pub fn clean_user_name(edit name: Draft<UserName>) { enter(edit name, names.plain(name.text())) }
pub fn clean_design(edit name: Draft<DesignName>) { enter(edit name, names.plain(name.text())) }
