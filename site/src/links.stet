// The addresses of shows, such as "?show=bird-tool-fruit-1".
import router
import ./rules/program { code_of, parse_code, surprise }
import ./rules/shows { Bill }

// The show that the page's address asks for, if it names one that can be read.
pub live requested = parse_code(router.query("show") else "")

pub fn link_to(bill: Bill) -> Href { "?show={code_of(bill)}" }

pub fn open_a_surprise() { router.push(link_to(surprise(Random.below(1_000_000)))) }
