"""Two made-up providers to try the command against: python3 demo/providers.py PORT

They're at /aurora and /boreal on this machine's loopback address, and stop after ten minutes.
"""
import http.server
import json
import sys
import threading
import time
import urllib.parse


def plan(id, name, price, days, data_mb, zone, **terms):
    usual = {"starts": "activation", "needs_new_card": False}
    return {"id": id, "name": name, "price": price, "days": days, "data_mb": data_mb, "zone": zone, **usual, **terms}


def top_up(id, name, price, data_mb, works_abroad, base_plans):
    return {"id": id, "name": name, "price": price, "data_mb": data_mb, "works_abroad": works_abroad,
            "base_plans": base_plans}


def zone(bands, *countries):
    return {"networks": [{"country": country, "bands": bands} for country in countries]}


DOCUMENTS = {
    "/aurora/catalog": {
        "provider": "Aurora",
        "currency": "EUR",
        "cards": [{"id": "esim", "kind": "esim", "price": 1}, {"id": "sim", "kind": "sim", "price": 5}],
        "plans": [
            plan("fr", "France 3 GB", 8, 7, 3000, "zones/fr", abroad={"zone": "zones/eu", "max_mb": 1000},
                 top_ups="top-ups"),
            plan("world", "World 10 GB", 39, 30, 10000, "zones/world"),
        ],
    },
    "/aurora/zones/fr": zone("../bands", "FR"),
    "/aurora/zones/eu": zone("../bands", "DE", "ES", "IT"),
    "/aurora/zones/world": zone("../bands", "CH", "DE", "ES", "FR", "IT", "TR"),
    "/aurora/bands": {"bands": ["B3", "B7", "B20"]},
    "/aurora/top-ups": {"top_ups": [
        top_up("home", "Home 1 GB", 2, 1000, False, ["fr"]),
        top_up("roam", "Roam 1 GB", 3.5, 1000, True, ["fr"]),
    ]},
    "/boreal/catalog": {
        "provider": "Boreal",
        "currency": "EUR",
        "cards": [{"id": "sim", "kind": "sim", "price": 2}],
        "plans": [
            plan("alps", "Alps 2 GB", 6, 10, 2000, "zones/alps", starts="purchase", needs_new_card=True),
            plan("day", "Alps Day", 4, 1, 1000, "zones/alps"),
        ],
    },
    "/boreal/zones/alps": zone("../bands", "AT", "CH"),
    "/boreal/bands": {"bands": ["B3", "n78"]},
}

# Boreal has put a price up, and its catalog doesn't show that yet.
NEW_PRICES = {("boreal", "plan", "alps"): 7.5}


def serve(port, documents, new_prices):
    """Serves the documents, and the price of each item in them, until the process ends."""
    prices = {}
    for path, document in documents.items():
        for kind in ["card", "plan", "top_up"]:
            for item in document.get(kind + "s", []):
                prices[path.split("/")[1], kind, item["id"]] = item["price"]
    prices.update(new_prices)

    class Providers(http.server.BaseHTTPRequestHandler):
        protocol_version = "HTTP/1.1"
        disable_nagle_algorithm = True

        def do_GET(self):
            address = urllib.parse.urlsplit(self.path)
            if not address.path.endswith("/price"):
                return self.reply(documents.get(address.path), status_if_none=404)
            query = dict(urllib.parse.parse_qsl(address.query))
            price = prices.get((address.path.split("/")[1], query.get("kind"), query.get("id")))
            self.reply(None if price is None else {"price": price, "currency": "EUR"}, status_if_none=410)

        def reply(self, document, status_if_none):
            body = json.dumps(document).encode()
            self.send_response(status_if_none if document is None else 200)
            self.send_header("Content-Type", "application/json")
            self.send_header("Content-Length", str(len(body)))
            self.end_headers()
            self.wfile.write(body)

        def log_message(self, *_):
            pass

    class Server(http.server.ThreadingHTTPServer):
        request_queue_size = 64

    threading.Thread(target=Server(("127.0.0.1", port), Providers).serve_forever, daemon=True).start()


if __name__ == "__main__":
    serve(int(sys.argv[1]), DOCUMENTS, NEW_PRICES)
    time.sleep(600)
