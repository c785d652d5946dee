<!doctype html>
<link rel="icon" href="data:,">
<iframe width="1200" height="800"></iframe>
<script type="module">
  // Walks through the site in the frame, and posts "passed" or else what went wrong.
  const home = location.origin + location.hash.slice(1)
  const frame = document.querySelector("iframe")

  // The keys draw "10x10 2,3 R1 B R2 D2 F D1", and this is its code, in pink and titled "Two sparks".
  const [right, down] = ["ArrowRight", "ArrowDown"]
  const keys = [right, down, down, "Enter", right, "d", right, right, down, down, "d", down]
  const code = "MTB4MTAgMiwzIFIxIEIgUjIgRDIgRiBEMXxwaW5rfFR3byBzcGFya3M"

  async function find(selector, words = "") {
    for (let tries = 0; tries < 400; tries++) {
      const found = [...frame.contentDocument.querySelectorAll(selector)]
        .find(element => element.textContent.includes(words))
      if (found) return found
      await new Promise(resolve => setTimeout(resolve, 50))
    }
    throw `${frame.contentWindow.location} has no ${selector} ${words}`
  }

  function expectAddress(address, query) {
    if (address !== home + query) throw `${address} should be ${home + query}`
  }

  async function visit() {
    frame.src = home
    ;(await find("a.order", "Nine Lives Books")).click()
    await find("h1", "Nine Lives Books")
    expectAddress(frame.contentWindow.location.href, "?order=books")

    ;(await find("a[aria-label='All orders']")).click()
    ;(await find("a.order", "Bend your own")).click()
    const board = await find("#board")
    for (const key of keys) board.dispatchEvent(new KeyboardEvent("keydown", { key, bubbles: true }))
    ;(await find("button:enabled", "Switch it on")).click()
    ;(await find("input[maxlength]")).focus()
    frame.contentDocument.execCommand("insertText", false, "Two sparks")
    const link = (await find("#link")).value
    expectAddress(link, `?gift=${code}`)

    frame.src = link
    await find(".note .pin", "B")

    frame.src = `${home}index.html`
    await find("h2", "Tonight's orders")
    return "passed"
  }

  fetch("/verdict", { method: "POST", body: await visit().catch(String) })
</script>
