// Chooses the screen. Its address is only a query, so the site works in any folder of any host.
import router
import site
import ./rules/catalog
import ./state/crash
import ./views/gift { Gift }
import ./views/street { Street }
import ./views/studio { Studio }
import ./views/workbench { Workbench }

const config = site.Config { base: "./" }

view Page() {
  if crash.has_recovered { <Screen/> }
}

view Screen() {
  if catalog.find(router.query("order") else "") is some(found) {
    <Workbench key={found.id} order={found}/>
  } else if router.query("gift") is some(code) {
    <Gift key={code} code={code}/>
  } else if router.query("room") == "studio" {
    <Studio/>
  } else {
    <Street/>
  }
}
