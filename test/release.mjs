#!/usr/bin/env node
// Releases a fresh copy of the project, serves the site, and reads the starting job off it.
// `stet prove` and `stet test` can both pass where a release doesn't, so only making one will tell.
import assert from "node:assert/strict";
import { execFile, execFileSync } from "node:child_process";
import { once } from "node:events";
import fs from "node:fs";
import http from "node:http";
import os from "node:os";
import path from "node:path";
import { promisify } from "node:util";

const leftOut = [".git", "out", "tmp", "site/tmp", "site/dist", "site/node_modules"];

// The tests that a release would run are those that run beside this script.
function release(copy) {
  fs.cpSync(".", copy, { recursive: true, filter: (name) => !leftOut.includes(name) });
  execFileSync("stet", ["release", "--no-tests"], { cwd: copy, stdio: "inherit" });
  return path.join(copy, "site/dist");
}

function serve(site) {
  return http.createServer((request, response) => {
    const file = path.join(site, request.url === "/" ? "index.html" : path.normalize(request.url));
    if (!fs.existsSync(file)) return response.writeHead(404).end();
    response.setHeader("content-type", file.endsWith(".js") ? "text/javascript" : "text/html");
    response.end(fs.readFileSync(file));
  });
}

async function firstScreen(site, profile) {
  const server = serve(site).listen(0, "127.0.0.1");
  await once(server, "listening");
  const flags = ["--headless", "--dump-dom", "--virtual-time-budget=5000"];

  // Chromium won't start its sandbox as root.
  if (process.getuid?.() === 0) flags.push("--no-sandbox");
  try {
    const { stdout } = await promisify(execFile)(
      process.env.CHROME_PATH ?? "chromium",
      [...flags, `--user-data-dir=${profile}`, `http://127.0.0.1:${server.address().port}/`],
      { timeout: 120_000 },
    );
    return stdout;
  } finally {
    server.close();
  }
}

// One of the summary's figures.
function figure(html, id) {
  return html.match(new RegExp(`id="${id}".*?<dd[^>]*>([^<]*)`, "s"))?.[1];
}

const scratch = fs.mkdtempSync(path.join(os.tmpdir(), "old-lathe-"));
try {
  const site = release(path.join(scratch, "project"));
  const html = await firstScreen(site, path.join(scratch, "profile"));
  assert.deepEqual([figure(html, "time"), figure(html, "price")], ["6:07", "¥15,105"]);
} finally {
  fs.rmSync(scratch, { recursive: true, force: true });
}
