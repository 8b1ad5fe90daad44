// What the page calls things, in the reader's language.
import locale
import messages { translate }
import ../../share/fault { BodyArea }
import ../../src/roles { Role }

pub fn is_chinese() -> Bool { locale.language().starts_with("zh") }

pub fn area_name(area: BodyArea) -> Text {
  match area {
    :feet => translate("Feet and stance")
    :legs => translate("Hips and knees")
    :waist => translate("Back and waist")
    :arms => translate("Shoulders and arms")
    :head => translate("Head and gaze")
    :breath => translate("Breath and pace")
  }
}

pub fn role_name(role: Role) -> Text {
  match role {
    :newcomer => translate("Newcomer")
    :student => translate("Student")
    :senior => translate("Senior member")
    :teacher => translate("Teacher")
  }
}
