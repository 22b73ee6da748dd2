// A server whose certificate can't be trusted. test/real_servers.py has real certificates.
import tls
import server/scenarios { Peers, read_file, run_command, set_certificate_problem, write_file }
import ./testing/fake_distributor { Distributor }
import ./testing/station { airing, command, start_worker, wait_until, with_station }

with scenarios, Peers = Distributor {}

const jazz = airing("jazz", 3)

fn with_https(scene: fn()) {
  with_station([jazz], () => {
    schedule = read_file("schedule.json") else panic("the station has one")
    write_file("schedule.json", schedule.replace("http://", "https://"))
    scene()
  })
}

test "a primary with a bad certificate is asked for nothing, and the mirror is used at once" {
  with_https(() => {
    set_certificate_problem("primary", each(tls.CertificateError.all))
    run = run_command(command)
    expect run.stdout == "{jazz.slot()} mirror 3\n" and jazz.on_air() == jazz.episode(3)
    expect run.stderr.contains("the primary failed") and run.stderr.contains("certificate")
    expect Peers.downloads.map(download => (download.server, download.second)) == [("mirror", 0)]
  })
}

test "a show still airs if a certificate is mended before the cutoff, and else gets its repeat" {
  is_mended = each(true, false)
  with_https(() => {
    for server in ["primary", "mirror"] { set_certificate_problem(server, :chain) }
    worker = start_worker()
    wait_until(117s)
    expect jazz.on_air() is none and Peers.downloads.is_empty()

    if is_mended { set_certificate_problem("primary", none) }
    expect worker.wait_for_exit(4s) == 0
    expect jazz.on_air() == jazz.episode(if is_mended { 3 } else { 2 })
  })
}
