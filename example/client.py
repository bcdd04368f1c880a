# python3 example/client.py HOST PORT
#
# Sends its standard input to the server, and prints the replies until the server closes.
import os, socket, sys, threading

server = socket.create_connection((sys.argv[1], int(sys.argv[2])))


def send():
    while data := os.read(sys.stdin.fileno(), 65536):
        server.sendall(data)
    server.shutdown(socket.SHUT_WR)


# Replies have to be read during the sending, or a large file would stall both ends.
threading.Thread(target=send, daemon=True).start()
for reply in server.makefile():
    print(reply, end="", flush=True)
