// The language that the sentences are in, which is kept in the browser.
import storage
import ../rules/fact { Fact }
import ../wording/language { Language }
import ../wording/sentence { Line }
import ./desk

live stored = storage.slot("language", Language.english)

pub live current = @stored.value

pub fn choose(next: Language) { @stored.set(next) }

pub fn line(fact: Fact) -> Line { @current.line(fact, desk.unplayed) }
