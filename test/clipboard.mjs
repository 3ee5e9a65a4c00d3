#!/usr/bin/env node
// If the browser refuses to copy a challenge, the page shows its link.
import assert from "node:assert/strict"
import { withTab } from "./support/chromium.mjs"

const presses = [140, 140, 246, 312, 42, 252, 60, 330, 66, 102, 180, 216, 30, 54]
const finished = JSON.stringify({ moves: presses.map(press => ({ press })), was_hinted: false })

// This runs in the page, and returns the message that it shows.
async function copyChallenge(finished) {
  const find = words =>
    [...document.querySelectorAll("main *")].findLast(each => each.textContent.includes(words))
  const waitFor = async words => {
    for (let frame = 0; frame < 1800 && !find(words); frame++) await new Promise(requestAnimationFrame)
    return find(words)
  }

  // Switching bags picks up the round that's kept for the other.
  localStorage.setItem("seven-leagues.round.1", finished)
  find("Special bag").click()
  const button = await waitFor("Copy a challenge")
  button.click()
  return (await waitFor("link")).textContent
}

await withTab(process.env.SITE, 16, async tab => {
  await tab.visit("/?country=1&bag=special")
  const origin = await tab.run(() => location.origin)
  const permission = { name: "clipboard-write" }
  await tab.send("Browser.setPermission", { origin, permission, setting: "denied" })
  assert.equal(
    await tab.run(copyChallenge, finished),
    `This browser wouldn't copy it. The link is ${origin}/?country=1`,
  )
})
