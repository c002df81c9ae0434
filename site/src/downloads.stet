// Has the browser save a tree's GEDCOM file.
import browser

pub fn save(title: Str, gedcom: Text) { Files.download(File([gedcom], "{title}.ged")) }
