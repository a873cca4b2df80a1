#!/usr/bin/env python3
"""Kills Chromium after a win, and looks at what the page still has.

A killed browser can lose a minute of its local storage, or nothing. So that each run meets the
worst of that, local storage is put back as it was when the browser started.
"""
import concurrent.futures, contextlib, os, pathlib, shutil, sys, tempfile, time

sys.dont_write_bytecode = True
from chromium import Browser, serve

SITE = serve(os.environ["SITE"])


@contextlib.contextmanager
def killed(profile, seconds_later):
    local, before = profile / "Default" / "Local Storage", profile / "before"
    if local.exists():
        shutil.copytree(local, before)
    with Browser(profile) as browser:
        yield browser
        time.sleep(seconds_later)
    shutil.rmtree(local)
    if before.exists():
        before.rename(local)


def win(browser, address, first_switch=54):
    browser.visit(SITE + address)
    browser.click("#baton")
    browser.switch("Turnipstan", first_switch)
    browser.switch("Fjordinary", 80)
    browser.play_to_paper()


def expect_medals(browser, count):
    """Courtesy Call has these medals, once the page has had a moment to get them back."""
    browser.click("header > button")
    browser.text(f'.diary button:first-child [aria-label="{count} of 3 medals"]')
    browser.click("dialog footer button")


def a_stops_medals_outlast_a_crash_and_giving_the_tour_up(profile):
    with killed(profile, 10) as browser:
        win(browser, "?tour=1")
        browser.click("#baton")
    with Browser(profile) as browser:
        browser.visit(SITE + "?tour=1")
        browser.wait_for_text(".progress", "Tour No. 1, stop 2 of 6. Total so far: 0")
        expect_medals(browser, 3)
        browser.visit(SITE + "?tour=8")
        browser.click("#baton")
        browser.click("dialog .danger")
        browser.text('[aria-label="Pause"]')
        expect_medals(browser, 3)


def a_single_ceremonys_medals_outlast_a_crash(profile):
    with killed(profile, 3) as browser:
        browser.visit(SITE + "?tour=1")
        browser.click("#baton")
        browser.play_to(20)
        win(browser, "?occasion=courtesy&no=1")
    with Browser(profile) as browser:
        browser.visit(SITE)
        expect_medals(browser, 3)


def win_more_and_crash(profile, earlier):
    with Browser(profile) as browser:
        earlier(browser)
        browser.close()
    with killed(profile, 3) as browser:
        win(browser, "?occasion=courtesy&no=1")
    for _ in range(2):
        with killed(profile, 3) as browser:
            browser.visit(SITE + "?tour=1")
            expect_medals(browser, 3)


# In these two, the page saves two medals as it opens, before the three have come back.
def a_kept_stop_does_not_lower_medals_after_a_crash(profile):
    win_more_and_crash(profile, lambda browser: win(browser, "?tour=1", first_switch=51))


def an_old_record_does_not_lower_medals_after_a_crash(profile):
    def keep_old_record(browser):
        browser.call("Page.navigate", url=SITE + "icon.svg")
        browser.run("""localStorage.setItem("career", '{"medals":{"courtesy":2}}')""")

    win_more_and_crash(profile, keep_old_record)


def check(case):
    with tempfile.TemporaryDirectory(ignore_cleanup_errors=True) as profile:
        case(pathlib.Path(profile))
    print(case.__name__.replace("_", " "))


CASES = [
    a_stops_medals_outlast_a_crash_and_giving_the_tour_up,
    a_single_ceremonys_medals_outlast_a_crash,
    a_kept_stop_does_not_lower_medals_after_a_crash,
    an_old_record_does_not_lower_medals_after_a_crash,
]

with concurrent.futures.ThreadPoolExecutor() as pool:
    list(pool.map(check, CASES))
