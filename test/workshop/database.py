"""Writes straight to the server's database, by psql."""
import os
import subprocess


def sql(statements):
    command = ["psql", os.environ["DATABASE_URL"], "-qAt", "-v", "ON_ERROR_STOP=1", "-c", statements]
    return subprocess.run(command, check=True, stdout=subprocess.PIPE, text=True).stdout.split()


def copy_order(order, copies, with_route):
    """Returns the ids of the order and its copies. Making each by requests would take minutes."""
    own_routes = f"""
        with added as (
          insert into route (name, drawing) select 'Copy ' || copy.id, drawing
          from copy join route on route.id = copy.route_id returning id, name)
        update copy set route_id = added.id from added where added.name = 'Copy ' || copy.id;
        insert into tally select copy.route_id, step, place, pieces from copy, tally
        where tally.route_id = (select route_id from work_order where id = {order});"""
    ids = sql(f"""
        create temporary table copy as select work_order.* from work_order, generate_series(1, {copies})
        where id = {order};
        update copy set id = nextval('work_order_id_seq');
        update copy set reference = 'Copy ' || id;
        {own_routes if with_route else ""}
        insert into work_order select * from copy;
        insert into pile select copy.id, step, pieces from copy, pile where order_id = {order};
        select id from copy order by id""")
    return [order] + [int(id) for id in ids]
