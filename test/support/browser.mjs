// Opens the built site in Chromium, and records what it plays.
import { spawn } from 'node:child_process'
import { once } from 'node:events'
import { existsSync, mkdtempSync, readFileSync, rmSync } from 'node:fs'
import { createServer } from 'node:http'
import { tmpdir } from 'node:os'
import { delimiter, extname, join } from 'node:path'
import { Recording, rate } from './recording.mjs'

const recorder = readFileSync(new URL('recorder.js', import.meta.url), 'utf8')
const types = { '.html': 'text/html', '.js': 'text/javascript', '.css': 'text/css' }
const longestRunMs = 180_000

// Opens a saved game, runs `steps` with a stand-in for recorder.js's `recorder`, and returns the
// sound from the first press of Listen until `seconds` later.
export async function record(game, seconds, steps) {
  const server = await serve(process.env.SITE)
  const chromium = startChromium()
  try {
    const { targetId } = await chromium.send('Target.createTarget', { url: 'about:blank' })
    const { sessionId } = await chromium.send('Target.attachToTarget', { targetId, flatten: true })
    const send = (method, params) => chromium.send(method, params, sessionId)
    const evaluate = async expression => {
      const { result, exceptionDetails } =
        await send('Runtime.evaluate', { expression, awaitPromise: true, returnByValue: true })
      if (exceptionDetails) throw new Error(`${expression}: ${result.description}`)
      return result.value
    }

    const settings = JSON.stringify({ rate, seconds: seconds + 1, game })
    const source = `${recorder}\ninstallRecorder(${settings})`
    await send('Page.enable')
    await send('Page.addScriptToEvaluateOnNewDocument', { source })
    await send('Page.navigate', { url: `http://127.0.0.1:${server.address().port}/` })
    while (!await evaluate(`document.querySelector('.play') !== null`)) {
      await new Promise(resolve => setTimeout(resolve, 20))
    }

    const call = name => (...args) => evaluate(`recorder.${name}(...${JSON.stringify(args)})`)
    const names = ['click', 'interrupt', 'waitUntil', 'wakeTimers', 'timeShown', 'marked']
    const tab = Object.fromEntries(names.map(name => [name, call(name)]))
    await steps(tab)
    await tab.waitUntil(seconds)
    const ears = (await call('finish')()).map(text => Uint8Array.from(Buffer.from(text, 'base64')))
    return new Recording(...ears.map(bytes => new Float32Array(bytes.buffer, 0, seconds * rate)))
  } finally {
    await chromium.stop()
    server.close()
  }
}

async function serve(site) {
  const server = createServer((request, response) => {
    const { pathname } = new URL(request.url, 'http://127.0.0.1')
    const file = join(site, pathname === '/' ? 'index.html' : pathname)
    if (!existsSync(file)) return response.writeHead(404).end()
    response.writeHead(200, { 'content-type': types[extname(file)] ?? 'application/octet-stream' })
    response.end(readFileSync(file))
  })

  await once(server.listen(0, '127.0.0.1'), 'listening')
  return server
}

function findChromium() {
  const onPath = ['chromium', 'chromium-browser', 'google-chrome']
    .flatMap(name => process.env.PATH.split(delimiter).map(folder => join(folder, name)))
  const program = process.env.CHROME_PATH ?? onPath.find(existsSync)
  if (!program) throw new Error('Chromium is needed, on PATH or in CHROME_PATH')
  return program
}

// Speaks the DevTools protocol over a pipe. Chromium keeps its sandbox unless Stet has been told
// that this machine's can't have one.
function startChromium() {
  const profile = mkdtempSync(join(tmpdir(), 'night-watch-'))
  const flags = ['--headless', '--remote-debugging-pipe', `--user-data-dir=${profile}`]
  if (process.env.STET_NO_BROWSER_SANDBOX === '1') flags.push('--no-sandbox')
  const stdio = ['ignore', 'ignore', 'ignore', 'pipe', 'pipe']
  const child = spawn(findChromium(), flags, { stdio, timeout: longestRunMs })
  const ended = once(child, 'close')
  const waiting = new Map()
  let lastId = 0, unfinished = ''

  // A write fails once Chromium has gone, which `send` reports.
  child.stdio[3].on('error', () => {})
  child.stdio[4].setEncoding('utf8').on('data', chunk => {
    const parts = chunk.split('\0')
    parts[0] = unfinished + parts[0]
    unfinished = parts.pop()
    for (const reply of parts.map(part => JSON.parse(part))) waiting.get(reply.id)?.(reply)
  })

  async function send(method, params, sessionId) {
    const id = ++lastId
    child.stdio[3].write(JSON.stringify({ id, method, params, sessionId }) + '\0')
    const reply = await Promise.race([new Promise(resolve => waiting.set(id, resolve)), ended])
    if (!reply.result) throw new Error(`${method}: ${reply.error?.message ?? 'Chromium has ended'}`)
    return reply.result
  }

  async function stop() {
    await send('Browser.close').catch(() => {})
    await ended
    rmSync(profile, { recursive: true, force: true, maxRetries: 5 })
  }

  return { send, stop }
}
